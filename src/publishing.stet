// How an exercise goes from a draft to open, and then to closed.
import calls { Seen }
import server/backend { Staff }
import ../share/exercise { Status }
import ../share/readiness
import ./access
import ./exercises { Summary }
import ./state { Exercise, State }

// This publishes a draft, or reopens a closed exercise.
export mutation open(senior: Staff, edit db: State, seen: Seen<Summary>) {
  id = seen.value.id
  saved = unchanged(db, senior, seen)
  entries = access.entries(db, senior, id).map(it => it.entry)
  if readiness.obstacle(saved.details, entries) is some(reason) { fail calls.invalid(reason) }
  set_status(edit db, id, :open)
}

export mutation close(senior: Staff, edit db: State, seen: Seen<Summary>) {
  if unchanged(db, senior, seen).status is not :open {
    fail calls.invalid("This exercise isn't open.")
  }

  set_status(edit db, seen.value.id, :closed)
}

// Makes it a draft again.
export mutation withdraw(senior: Staff, edit db: State, seen: Seen<Summary>) {
  id = seen.value.id
  _ = unchanged(db, senior, seen)
  if db.copies.count_under(id) > 0 {
    fail calls.invalid(
      "A trainee already has a copy, so this can't be withdrawn. Duplicate it instead."
    )
  }

  set_status(edit db, id, :draft)
}

fn unchanged(db: State, senior: Staff, seen: Seen<Summary>) -> Exercise {
  saved = access.exercise(db, senior, seen.value.id)
  seen.check_unchanged(Summary(seen.value.id, saved))
  saved
}

fn set_status(edit db: State, id: Str, status: Status) {
  _ = db.exercises.update(id, saved => { saved.status = status })
  db.count_revision(id)
}
