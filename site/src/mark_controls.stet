// The buttons that tick or flag a line, and the form for its correction.
import editing { Draft }
import icons { Icon }
import ../../share/marks { Mark }
import ../../src/desk
import ../../src/sheet { SheetLine }
import ./movement_fields { MovementFields }

pub view MarkControls(id: Text, line: SheetLine, on.mark: Mark, on.corrected) {
  if line.mark.is_flag() {
    <CorrectionForm
      key={line.number}
      id={id}
      line={line}
      on.unflag={on.mark(:unchecked)}
      on.corrected={on.corrected()}
    />
  } else {
    is_ticked = line.mark is :ticked
    <div class="field-pair">
      <button on.click={on.mark(if is_ticked { :unchecked } else { :ticked })}>
        <Icon name={icons.check} class="success"/>
        if is_ticked { "Remove tick" } else { "It agrees" }
      </button>
      <button on.click={on.mark(:flagged)}>
        <Icon name={icons.flag} class="danger"/>"Flag this line"
      </button>
    </div>
  }
}

view CorrectionForm(id: Text, line: SheetLine, on.unflag, on.corrected) {
  var draft = Draft.of(line.mark.correction() else line.written)

  <form
    id="correction"
    class="correction"
    edits={edit @draft}
    key={line.number}
    on.submit={
      await Server.desk.correct(id, line.number, form)
      on.corrected()
    }
  >
    <h3>"What should line {line.number} say?"</h3>
    <div class="field-pair"><MovementFields movement={edit @draft}/></div>
    <div class="field-pair">
      <button type="button" class="ghost" on.click={on.unflag()}>"Remove flag"</button>
      <button class="primary">"Save correction"</button>
    </div>
  </form>
}
