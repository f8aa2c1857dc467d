// A marked copy: its score, what was caught and missed, and the ledger as it was handed in.
import ../../share/lookalikes
import ../../share/marks { Verdict }
import ../../share/mistakes { Mistake }
import ../../share/movement { Movement }
import ../../src/reviews { Finding, Review }
import ../../src/sheet { SheetLine }
import ./desk_layout { DeskLayout }
import ./figures { litres_text }
import ./ledger_table { LedgerTable }
import ./slip { SlipViewer }

pub view ReviewBody(review: Review) {
  <Totals review={review}/>
  <FindingGroup title="Caught" review={review} verdicts={[:caught]}/>
  <FindingGroup title="Missed" review={review} verdicts={[:overlooked, :miscorrected]}/>
  <FindingGroup title="False alarms" review={review} verdicts={[:false_alarm]}/>
  <MarkedLedger review={review}/>
}

view Totals(review: Review) {
  live score = review.score
  live excess = (review.sheet.lines.last()?.balance else review.true_closing) - review.true_closing

  <dl class="stats">
    <div>
      <dt>"Errors caught"</dt>
      <dd class.success={@score.caught > 0}>"{@score.caught} of {@score.planted()}"</dd>
    </div>
    <div><dt>"Errors missed"</dt><dd class.danger={@score.missed > 0}>"{@score.missed}"</dd></div>
    <div>
      <dt>"False alarms"</dt>
      <dd class.warning={@score.false_alarms > 0}>"{@score.false_alarms}"</dd>
    </div>
    <div>
      <dt>"True closing balance (LPA)"</dt>
      <dd>{litres_text(review.true_closing)}</dd>
      <dd>
        if @excess == 0 {
          "This copy came to the same"
        } else {
          side = if @excess > 0 { "over" } else { "under" }
          "This copy was {litres_text(@excess.abs())} LPA {side}"
        }
      </dd>
    </div>
  </dl>
}

view FindingGroup(title: Str, review: Review, verdicts: List<Verdict>) {
  live found = review.findings.filter(finding => verdicts.has(finding.verdict))

  <section aria-label={title}>
    <h2>{title}</h2>
    if @found.is_empty() { <p class="muted">"None."</p> }
    <div class="findings">
      for finding in @found {
        <FindingCard finding={finding} line={review.sheet.lines[finding.number - 1]}/>
      }
    </div>
  </section>
}

view FindingCard(finding: Finding, line: SheetLine) {
  live mistake = mistakes.classify(line.slip, line.written)

  <article class="card stack finding {finding.verdict.name}">
    <h3>"Line {line.number}: {@mistake?.label else "Nothing wrong"}"</h3>
    <small class="muted">"{line.slip.particulars()} · {line.slip.lot}"</small>
    <Differences source="the ledger had" version={line.written} slip={line.slip}/>
    if finding.verdict is :false_alarm { <p>"The line agreed with its slip."</p> }
    if line.mark.correction() is some(correction) {
      <Differences source="the correction had" version={correction} slip={line.slip}/>
    } else if finding.verdict is :miscorrected {
      <p>"It was flagged, with no correction."</p>
    }
    if @mistake is some(kind) { <LessonNote kind={kind} lesson={finding.lesson}/> }
  </article>
}

pub view LessonNote(kind: Mistake, lesson: Str) {
  <p class="lesson">
    if lesson.is_blank() { "{kind.advice}" } else { "{lesson}" }
  </p>
}

pub view Differences(source: Str, version: Movement, slip: Movement) {
  for part in lookalikes.differences_to_a_reader(slip, version) {
    <p>
      "{part.label}: {source} " <b class="danger">{version.text_of(part)}</b>
      ", but the slip says " <b class="success">{slip.text_of(part)}</b> "."
    </p>
  }
}

view MarkedLedger(review: Review) {
  var picked = review.findings.first_where(finding => finding.verdict.is_miss)?.number else 1

  <section>
    <h2>"The ledger as it was handed in"</h2>
    <DeskLayout>
      view ledger() {
        <LedgerTable
          sheet={review.sheet}
          picked={@picked}
          on.pick={
            @picked = value
            desk_layout.scroll_to_slip()
          }
          verdicts={review.findings.map(finding => finding.verdict)}
        />
      }
      view slip() {
        <SlipViewer
          sheet={review.sheet}
          line={review.sheet.lines[@picked - 1]}
          on.pick={@picked = value}
        />
      }
    </DeskLayout>
  </section>
}
