// A source slip, drawn as the paper docket that it stands for.
import icons { Icon }
import ../../share/exercise { Period }
import ../../share/movement { Movement, Part }
import ../../src/sheet { Sheet, SheetLine }
import ./figures { day_text, litres_text }

pub view SlipViewer(sheet: Sheet, line: SheetLine, on.pick: Int) {
  live written = line.written

  <SlipPager number={line.number} count={sheet.lines.size} on.pick={on.pick(value)}/>
  <Slip number={line.number} slip={line.slip} period={sheet.cover.period}/>

  // This repeats the line wherever the ledger is below the slip, or has to leave out columns.
  <p class="ledger-says">
    <small>"The ledger says"</small>
    "{day_text(sheet.cover.period, @written.day)} · {@written.particulars()} · {@written.lot}"
    <br/>
    "{@written.direction.label}: {@written.litres} litres at {@written.strength}%"
    " = {litres_text(@written.alcohol())} LPA"
    if line.mark.correction() is some(typed) {
      for part in Part.all if typed.text_of(part) != @written.text_of(part) {
        <ins>"{part.label} corrected to {typed.text_of(part)}"</ins>
      }
    }
  </p>
}

view SlipPager(number: Int, count: Int, on.pick: Int) {
  <div class="row" id="slip-pager">
    <h2>"Slip {number} of {count}"</h2>
    <button
      class="icon end"
      aria-label="Previous slip"
      disabled={number == 1}
      on.click={on.pick(number - 1)}
    >
      <Icon name={icons.chevron_left}/>
    </button>
    <button
      class="icon"
      aria-label="Next slip"
      disabled={number == count}
      on.click={on.pick(number + 1)}
    >
      <Icon name={icons.chevron_right}/>
    </button>
  </div>
}

view Slip(number: Int, slip: Movement, period: Period) {
  live is_receipt = slip.direction is :receipt

  <article class="slip" aria-label="Slip {number}">
    <h3>
      if @is_receipt { "Receipt slip " } else { "Removal slip " }
      <span>"No. {number.zero_pad(3)}"</span>
    </h3>
    <dl>
      <dt>"Date"</dt><dd>"{slip.day} {period.label()}"</dd>
      <dt>
        if @is_receipt { "Received from" } else { "Sent to" }
      </dt>
      <dd>{slip.party}</dd>
      <dt>"Cask or lot"</dt><dd>{slip.lot}</dd>
      <dt>"Bulk litres"</dt><dd>"{slip.litres}"</dd>
      <dt>"Strength"</dt><dd>"{slip.strength}% vol"</dd>
    </dl>
  </article>
}
