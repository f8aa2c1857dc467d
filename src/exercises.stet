// How senior clerks set up exercises.
import server/backend { Staff, Tx }
import ../share/exercise { Details, Status }
import ./access
import ./state { Exercise, State }

pub data Summary { key id: Text, details: Details, status: Status }

export query list(senior: Staff, db: State) -> List<Summary> {
  access.all_exercises(db, senior)
    .map(((id, saved)) => Summary { id, details: saved.details, status: saved.status })
}

export mutation create(_senior: Staff, edit db: State, edit tx: Tx, details: Details) -> Text {
  id = tx.new_id()
  db.exercises.insert(id, Exercise { details })
  id
}
