// The buttons that tick or flag a line, and the form for its correction.
import drafts
import editing { Draft }
import icons { Icon }
import ../../share/exercise { Round }
import ../../share/marks { Mark }
import ../../src/desk
import ../../src/sheet { SheetLine }
import ./addresses
import ./movement_fields { MovementFields }

pub view MarkControls(id: Text, round: Round, line: SheetLine, on.mark: Mark, on.corrected) {
  if line.mark.is_flag() {
    <CorrectionForm
      key={line.number}
      id={id}
      round={round}
      line={line}
      on.unflag={on.mark(:unchecked)}
      on.corrected={on.corrected()}
    />
  } else {
    is_ticked = line.mark is :ticked
    if has_unsaved_correction(id, round, line.number) {
      <p class="alert warning">
        "You typed a correction for this line. Flag the line to save or discard it."
      </p>
    }
    <div class="field-pair">
      <button on.click={on.mark(if is_ticked { :unchecked } else { :ticked })}>
        <Icon name={icons.check} class="success"/>
        if is_ticked { "Remove tick" } else { "It agrees" }
      </button>
      <button on.click={on.mark(:flagged)}>
        <Icon name={icons.flag} class="danger"/>"Flag this line"
      </button>
    </div>
  }
}

// Whether any of this browser's tabs has left a correction for the line typed but not saved.
pub fn has_unsaved_correction(id: Str, round: Round, number: Int) -> Bool {
  drafts.exists(draft_name(id, round, number))
}

// A name that begins with a slash is the same however the screen's address is spelled. Earlier
// releases' drafts are under the address as it was typed, which may have had a slash on the end.
fn draft_name(id: Str, round: Round, number: Int) -> Text {
  path = addresses.ledger(id, round)
  older = "{path}/#line {number}"
  if drafts.exists(older) { older } else { "{path}#line {number}" }
}

view CorrectionForm(id: Text, round: Round, line: SheetLine, on.unflag, on.corrected) {
  var draft = Draft.of(line.mark.correction() else line.written)
  var name = draft_name(id, round, line.number)

  <form
    class="correction"
    edits={edit @draft}
    key={line.number}
    on.submit={
      await Server.desk.correct(id, line.number, form, round: round)
      on.corrected()
    }
  >
    <h3>"What should line {line.number} say?"</h3>
    <div class="field-pair"><MovementFields movement={edit @draft}/></div>
    <drafts.Autosave name={@name}/>
    <div class="field-pair">
      <button
        type="button"
        class="ghost"
        on.click={
          form.reset()
          on.unflag()
        }
      >
        "Remove flag"
      </button>
      <button class="primary">"Save correction"</button>
    </div>
  </form>
}
