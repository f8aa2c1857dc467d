// How senior clerks set up exercises.
import calls { Edit }
import server/backend { Staff, Tx }
import ../share/exercise { Details, Status }
import ./access
import ./state { Exercise, State }

pub data Summary { key id: Text, details: Details, status: Status, revision: Int }

fn Summary.new(id: Str, saved: Exercise) -> Summary {
  Summary { id, details: saved.details, status: saved.status, revision: saved.revision }
}

export query list(senior: Staff, db: State) -> List<Summary> {
  access.all_exercises(db, senior).map(((id, saved)) => Summary(id, saved))
}

export query summary(senior: Staff, db: State, id: Text) -> Summary {
  Summary(id, access.exercise(db, senior, id))
}

export mutation create(_senior: Staff, edit db: State, edit tx: Tx, details: Details) -> Text {
  id = tx.new_id()
  db.exercises.insert(id, Exercise { details })
  id
}

export mutation update(senior: Staff, edit db: State, id: Text, change: Edit<Details>) -> Details {
  saved = access.draft(db, senior, id)
  details = change.over(saved.details)
  for listed in access.entries(db, senior, id) {
    if listed.entry.day_outside(details) is some(day) {
      fail calls.invalid("{details.period()} has no day {day}. Change that entry first.")
    }
  }

  db.exercises.put(id, Exercise { ..saved, details })
  db.count_revision(id)
  details
}
