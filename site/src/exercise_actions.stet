// An exercise's status, and the buttons that change it.
import calls
import icons { Icon }
import router
import widgets/dialog
import widgets/menus { Menu, MenuItem }
import ../../share/entry { Entry }
import ../../share/exercise { Details, Status }
import ../../share/readiness
import ../../src/exercises { Summary }
import ../../src/publishing

pub view StatusBadge(status: Status) {
  <span class="badge" class.success={status is :open} class.warning={status is :draft}>
    {status.label}
  </span>
}

pub view ExerciseActions(summary: Summary, has_copies: Bool) {
  live decision = calls.deciding_on(summary)

  fn duplicate() {
    id = await Server.exercises.duplicate(summary.id)
    router.push("/exercises/{id}")
  }

  fn delete() {
    if await dialog.confirm(
      "Delete this draft and its entries?",
      accept: "Delete",
      is_destructive: true,
    ) {
      await Server.exercises.delete(@decision.seen)
      router.push("/")
    }
  }

  <div class="row">
    match summary.status {
      :draft => <button class="primary" on.click={await Server.publishing.open(@decision.seen)}>
        "Publish"
      </button>
      :open => <button on.click={await Server.publishing.close(@decision.seen)}>
        "Close exercise"
      </button>
      :closed => <button on.click={await Server.publishing.open(@decision.seen)}>"Reopen"</button>
    }
    <Menu class="icon" aria-label="More">
      view label() { <Icon name={icons.ellipsis}/> }
      <MenuItem on.click={await duplicate()}>"Duplicate as a new draft"</MenuItem>
      if summary.status is :draft {
        <MenuItem on.click={await delete()}>"Delete this draft"</MenuItem>
      } else if not has_copies {
        <MenuItem on.click={await Server.publishing.withdraw(@decision.seen)}>
          "Withdraw to edit"
        </MenuItem>
      }
    </Menu>
  </div>
}

pub view Readiness(details: Details, entries: List<Entry>) {
  live copies = readiness.different_copies(entries.size, details.errors_per_copy)

  if readiness.obstacle(details, entries) is some(reason) {
    <p class="alert warning">"Not ready to publish. {reason}"</p>
  } else {
    count: Text = if @copies == readiness.plenty { "thousands of" } else { @copies.with_commas() }
    <p class="alert success">
      "Ready to publish, with enough entries for {count} trainees to get different errors. "
      "Each time that one goes again, it uses up another copy."
    </p>
  }
}
