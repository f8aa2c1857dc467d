// The forms for an exercise's title, month and settings.
import editing { Draft }
import router
import widgets/dialog { Dialog }
import ../../share/exercise { Details, month_name }
import ../../src/exercises
import ./layout { Field }

pub view NewExerciseDialog(on.close) {
  var draft = Draft<Details>.blank()

  <Dialog aria-label="Start an exercise" on.close={on.close()}>
    <form
      edits={edit @draft}
      key={1}
      on.submit={
        id = await Server.exercises.create(form)
        router.push("/exercises/{id}")
      }
    >
      <h2>"Start an exercise"</h2>
      <DetailsFields details={edit @draft}/>
      <footer>
        <button type="button" on.click={on.close()}>"Cancel"</button>
        <button class="primary">"Create"</button>
      </footer>
    </form>
  </Dialog>
}

pub view EditDetailsDialog(id: Text, details: Details, on.close) {
  var draft = Draft.of(details)

  <Dialog aria-label="Exercise details" on.close={on.close()}>
    <form
      edits={edit @draft}
      key={id}
      on.submit={
        await Server.exercises.update(id, form)
        on.close()
      }
    >
      <h2>"Exercise details"</h2>
      <DetailsFields details={edit @draft}/>
      <footer>
        <button type="button" on.click={on.close()}>"Cancel"</button>
        <button class="primary">"Save"</button>
      </footer>
    </form>
  </Dialog>
}

view DetailsFields(edit details: Draft<Details>) {
  <Field
    label="Title"
    value={edit @details.title}
    placeholder="Warehouse No. 2"
    required
    autofocus
  />
  <div class="field-pair">
    <label>
      "Month"
      <select value={edit @details.period.month}>
        for month in 1..=12 { <option value={month}>{month_name(month)}</option> }
      </select>
    </label>
    <Field label="Year" inputmode="numeric" value={edit @details.period.year} required/>
    <Field
      label="Opening balance (LPA)"
      inputmode="decimal"
      value={edit @details.opening_balance}
      required
    />
    <Field
      label="Errors in each copy"
      inputmode="numeric"
      value={edit @details.errors_per_copy}
      required
    />
  </div>
  <small class="muted">"The ledger is kept in LPA, or litres of pure alcohol."</small>
  <label>
    <input type="checkbox" checked={edit @details.tells_error_count}/>
    "Tell trainees how many errors there are"
  </label>
  <div>
    <label>"Briefing (optional)" <textarea value={edit @details.briefing}></textarea></label>
  </div>
}
