// How senior clerks set up exercises.
import calls { Edit, Seen }
import server/backend { Staff, Tx }
import server/private_rows { Private }
import ../share/entry { Entry }
import ../share/exercise { Details, Status, Title }
import ./access
import ./sample
import ./state { Exercise, SavedEntry, State }

pub data Summary { key id: Text, details: Details, status: Status, revision: Int }

pub fn Summary.new(id: Str, saved: Exercise) -> Summary {
  Summary { id, details: saved.details, status: saved.status, revision: saved.revision }
}

// `started` and `handed_in` count first rounds, as the exercise's report does.
pub data Listed { summary: Summary, entries: Int, started: Int, handed_in: Int, later_rounds: Int }

export query list(senior: Staff, db: State) -> List<Listed> {
  access.all_exercises(db, senior).map(((id, saved)) => Listed {
    summary: Summary(id, saved),
    entries: db.entries.count_under(id),
    started: db.trainees_in(id).size,
    handed_in: db.hand_ins.all().under(id).keys().count(key => key.2 == 1),
    later_rounds: db.copies_of(id).count(key => key.2 > 1),
  })
}

export query summary(senior: Staff, db: State, id: Text) -> Summary {
  Summary(id, access.exercise(db, senior, id))
}

export mutation create(_senior: Staff, edit db: State, edit tx: Tx, details: Details) -> Text {
  add_draft(edit db, edit tx, details, [])
}

export mutation load_sample(_senior: Staff, edit db: State, edit tx: Tx) -> Text {
  add_draft(edit db, edit tx, sample.details, sample.entries())
}

export mutation duplicate(senior: Staff, edit db: State, edit tx: Tx, id: Text) -> Text {
  claim if succeeds { db.are_linked(id, result) }

  var details = access.exercise(db, senior, id).details
  if Title.of("{details.title} (copy)") is some(title) { details.title = title }

  // Ids are in the order of entry, which settles a tie if an entry is later moved to another's day.
  entries = access.entries(db, senior, id).sorted_by(it => it.id).map(it => it.entry)
  origin = db.origin_of(id)
  add_draft(edit db, edit tx, details, entries, origin: origin)
}

// Returns its id.
fn add_draft(
  edit db: State,
  edit tx: Tx,
  details: Details,
  entries: [Entry],
  origin: Text? = none,
) -> Text {
  id = tx.new_id()
  db.exercises.insert(id, Exercise { details, origin })
  for entry in entries {
    db.entries.insert((id, tx.new_id()), Private(id, SavedEntry { entry }))
  }

  id
}

export mutation update(senior: Staff, edit db: State, id: Text, change: Edit<Details>) -> Details {
  saved = access.draft(db, senior, id)
  details = change.over(saved.details)
  for listed in access.entries(db, senior, id) {
    if listed.entry.day_outside(details.period) is some(day) {
      fail calls.invalid("{details.period.label()} has no day {day}. Change that entry first.")
    }
  }

  db.exercises.put(id, Exercise { ..saved, details })
  db.count_revision(id)
  details
}

export mutation delete(senior: Staff, edit db: State, seen: Seen<Summary>) {
  id = seen.value.id
  seen.check_unchanged(Summary(id, access.draft(db, senior, id)))
  _ = db.entries.remove_range(:under(id))
  db.exercises.remove(id)
}
