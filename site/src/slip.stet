// A source slip, drawn as the paper docket that it stands for.
import ../../share/exercise { Period }
import ../../share/movement { Movement }
import ./figures { litres_text }

pub view Slip(number: Int, slip: Movement, period: Period) {
  live is_receipt = slip.direction is :receipt

  <article class="slip" aria-label="Slip {number}">
    <h3>
      if @is_receipt { "Receipt slip " } else { "Removal slip " }
      <span>"No. {number.zero_pad(3)}"</span>
    </h3>
    <dl>
      <dt>"Date"</dt><dd>"{slip.day} {period.label()}"</dd>
      <dt>
        if @is_receipt { "Received from" } else { "Sent to" }
      </dt>
      <dd>{slip.party}</dd>
      <dt>"Cask or lot"</dt><dd>{slip.lot}</dd>
      <dt>"Bulk litres"</dt><dd>{litres_text(slip.litres)}</dd>
      <dt>"Strength"</dt><dd>"{slip.strength}% vol"</dd>
    </dl>
  </article>
}
