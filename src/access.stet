// Who may see and do what. Queries and mutations get their rows from these functions, and don't
// test the user themselves. A `Staff` is a senior clerk or an admin.
import calls
import server/backend { Staff }
import server/private_rows
import ../share/entry { Entry, KeyedEntry }
import ./state { Exercise, State }

const no_such_exercise = "That exercise isn't here. It may have been withdrawn or deleted."

// ## Senior clerks

// Every exercise and its id, newest first.
pub fn all_exercises(db: State, _senior: Staff) -> List<(Text, Exercise)> {
  db.exercises.all().reversed().to_list()
}

pub fn exercise(db: State, _senior: Staff, id: Str) -> Exercise {
  db.exercises.get(id) else fail calls.not_found(no_such_exercise)
}

// An exercise that can still be edited.
pub fn draft(db: State, senior: Staff, id: Str) -> Exercise {
  found = exercise(db, senior, id)
  if found.status is not :draft {
    fail calls.invalid("This exercise has been published, so it can't be changed.")
  }

  found
}

pub fn entries(db: State, _senior: Staff, id: Str) -> List<KeyedEntry> {
  db.entries_in_order(private_rows.read_as(id))
}

pub fn entry(db: State, senior: Staff, id: Str, entry_id: Str) -> Entry {
  entries(db, senior, id).first_where(it => it.id == entry_id)?.entry
    else fail calls.not_found("That entry has been removed.")
}
