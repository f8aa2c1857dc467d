// The forms for an entry, with its slip and its wrong version side by side.
import editing { Draft }
import widgets/dialog { AlertDialog }
import widgets/toasts
import ../../share/entry { Changes, Entry, KeyedEntry }
import ../../share/mistakes { Mistake }
import ../../share/movement { Direction, Movement }
import ../../src/entries
import ./movement_fields { MovementFields }

// This stays open after each entry, since a month has many.
pub view NewEntryDialog(id: Text, on.close) {
  var draft = Draft<Entry>.blank()

  <AlertDialog class="entry-dialog" aria-label="New entry" on.close={on.close()}>
    <form
      edits={edit @draft}
      key={id}
      on.submit={
        await Server.entries.add(id, form)
        form.reset()
        toasts.show("Entry added", kind: :success)
        Window.focus("movement-day")
      }
    >
      <h2>"New entry"</h2>
      <EntryFields entry={edit @draft}/>
      <footer>
        <button type="button" on.click={on.close()}>"Close"</button>
        <button class="primary">"Add and start another"</button>
      </footer>
    </form>
  </AlertDialog>
}

pub view EditEntryDialog(id: Text, listed: KeyedEntry, on.close) {
  var draft = Draft.of(listed.entry)

  <AlertDialog class="entry-dialog" aria-label="Edit entry" on.close={on.close()}>
    <form
      edits={edit @draft}
      key={listed.id}
      on.submit={
        await Server.entries.update(id, listed.id, form)
        on.close()
      }
    >
      <h2>"Edit entry"</h2>
      <EntryFields entry={edit @draft}/>
      <footer>
        <button type="button" on.click={on.close()}>"Cancel"</button>
        <button class="primary">"Save"</button>
      </footer>
    </form>
  </AlertDialog>
}

view EntryFields(edit entry: Draft<Entry>) {
  <div class="field-pair">
    <div class="version right stack">
      <h3>"Correct slip"</h3>
      <MovementFields movement={edit @entry.slip}/>
    </div>
    <ChangeFields changes={edit @entry.changes}/>
  </div>
  <Suggestions
    slip={@entry.slip.value()}
    changes={@entry.changes.value()}
    on.pick={@entry.changes.set(value)}
  />
  <div>
    <label>
      "Note for the trainee (optional)"
      <textarea
        value={edit @entry.lesson}
        placeholder="Why it's tempting, and how to spot it. Shown after hand-in."
      ></textarea>
    </label>
  </div>
}

view ChangeFields(edit changes: Draft<Changes>) {
  <div class="version wrong stack">
    <h3 tabindex="-1" form-part={edit @changes}>"Wrong version"</h3>
    <ChangeField label="Wrong day" inputmode="numeric" value={edit @changes.day}/>
    <label>
      "Wrong direction"
      <select value={edit @changes.direction}>
        <option value="">{unchanged}</option>
        for direction in Direction.all {
          <option value={direction.name}>{direction.label}</option>
        }
      </select>
    </label>
    <ChangeField label="Wrong name" value={edit @changes.party}/>
    <ChangeField label="Wrong cask or lot" value={edit @changes.lot}/>
    <ChangeField label="Wrong litres" inputmode="decimal" value={edit @changes.litres}/>
    <ChangeField label="Wrong strength" inputmode="decimal" value={edit @changes.strength}/>
  </div>
}

const unchanged = "As on the slip"

view ChangeField(label: Str, ...input) {
  <div><label>{label} <input placeholder={unchanged} .../></label></div>
}

// `slip` and `changes` are none until their fields have been filled in properly.
view Suggestions(slip: Movement?, changes: Changes?, on.pick: Changes) {
  <div class="row suggestions">
    <small class="muted">"Or have one made from the slip:"</small>
    for mistake in Mistake.all if mistake is not :wrong_quantity | :wrong_party | :several {
      suggested = suggested_changes(slip, mistake)
      <button
        type="button"
        class="small"
        aria-label="Suggest: {mistake.label}"
        aria-pressed={suggested is not none and suggested == changes}
        disabled={suggested is none}
        on.click={if suggested is some(picked) { on.pick(picked) }}
      >
        {mistake.label}
      </button>
    }
  </div>
}

fn suggested_changes(typed: Movement?, mistake: Mistake) -> Changes? {
  slip = try typed
  Changes.between(slip, try mistakes.suggest(slip, mistake))
}
