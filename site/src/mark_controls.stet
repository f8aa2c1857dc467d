// The buttons that tick or flag a line, and the form for its correction.
import drafts
import editing { Draft }
import icons { Icon }
import ../../share/exercise { Round }
import ../../share/marks { Mark }
import ../../src/desk
import ../../src/sheet { SheetLine }
import ./movement_fields { MovementFields }

pub view MarkControls(id: Text, round: Round, line: SheetLine, on.mark: Mark, on.corrected) {
  if line.mark.is_flag() {
    <CorrectionForm
      key={line.number}
      id={id}
      round={round}
      line={line}
      on.unflag={on.mark(:unchecked)}
      on.corrected={on.corrected()}
    />
  } else {
    is_ticked = line.mark is :ticked
    <div class="field-pair">
      <button on.click={on.mark(if is_ticked { :unchecked } else { :ticked })}>
        <Icon name={icons.check} class="success"/>
        if is_ticked { "Remove tick" } else { "It agrees" }
      </button>
      <button on.click={on.mark(:flagged)}>
        <Icon name={icons.flag} class="danger"/>"Flag this line"
      </button>
    </div>
  }
}

// Whether this device has a correction for the line that's typed but not saved.
pub fn has_unsaved_correction(number: Int) -> Bool { drafts.exists(draft_name(number)) }

fn draft_name(number: Int) -> Text { "line {number}" }

view CorrectionForm(id: Text, round: Round, line: SheetLine, on.unflag, on.corrected) {
  var draft = Draft.of(line.mark.correction() else line.written)

  <form
    class="correction"
    edits={edit @draft}
    key={line.number}
    on.submit={
      await Server.desk.correct(id, line.number, form, round: round)
      on.corrected()
    }
  >
    <h3>"What should line {line.number} say?"</h3>
    <div class="field-pair"><MovementFields movement={edit @draft}/></div>
    <drafts.Autosave name={draft_name(line.number)}/>
    <div class="field-pair">
      <button
        type="button"
        class="ghost"
        on.click={
          form.reset()
          on.unflag()
        }
      >
        "Remove flag"
      </button>
      <button class="primary">"Save correction"</button>
    </div>
  </form>
}
