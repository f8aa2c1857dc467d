// The buttons that tick or flag a line, and the form for its correction.
import drafts
import editing { Draft }
import icons { Icon }
import ../../share/exercise { Round }
import ../../share/marks { Mark }
import ../../src/desk
import ../../src/sheet { SheetLine }
import ./movement_fields { MovementFields }
import ./unsaved_typing

pub view MarkControls(id: Text, round: Round, line: SheetLine, on.mark: Mark, on.corrected) {
  if line.mark.is_flag() {
    <CorrectionForm
      key={line.number}
      id={id}
      round={round}
      line={line}
      on.unflag={on.mark(:unchecked)}
      on.corrected={on.corrected()}
    />
  } else {
    is_ticked = line.mark is :ticked
    if unsaved_typing.is_on_line(id, round, line.number) {
      <p class="alert warning">
        "You typed a correction for this line. Flag the line to save or discard it."
      </p>
    }
    <div class="field-pair">
      <button on.click={on.mark(if is_ticked { :unchecked } else { :ticked })}>
        <Icon name={icons.check} class="success"/>
        if is_ticked { "Remove tick" } else { "It agrees" }
      </button>
      <button on.click={on.mark(:flagged)}>
        <Icon name={icons.flag} class="danger"/>"Flag this line"
      </button>
    </div>
  }
}

view CorrectionForm(id: Text, round: Round, line: SheetLine, on.unflag, on.corrected) {
  var draft = Draft.of(line.mark.correction() else line.written)

  // This is a var so that it's settled when the form opens. `draft_name` goes by which drafts
  // exist, so a live one would change under the form when an older draft was saved or discarded.
  var name = unsaved_typing.draft_name(id, round, line.number)

  <form
    class="correction"
    edits={edit @draft}
    key={line.number}
    on.submit={
      await Server.desk.correct(id, line.number, form, round: round)
      on.corrected()
    }
  >
    <h3>"What should line {line.number} say?"</h3>
    <div class="field-pair"><MovementFields movement={edit @draft}/></div>
    <drafts.Autosave name={@name}/>
    <div class="field-pair">
      <button
        type="button"
        class="ghost"
        on.click={
          form.reset()
          on.unflag()
        }
      >
        "Remove flag"
      </button>
      <button class="primary">"Save correction"</button>
    </div>
  </form>
}
