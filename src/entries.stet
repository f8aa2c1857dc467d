// How senior clerks write a draft's entries.
import calls { Edit, Seen }
import server/backend { Staff, Tx }
import server/private_rows { Private }
import ../share/entry { Entry, KeyedEntry }
import ../share/exercise { Period }
import ../share/lookalikes
import ./access
import ./state { SavedEntry, State }

// Every trainee gets a copy of each entry, and checks them all on one screen.
const max_entries = 200

export query list(senior: Staff, db: State, id: Text) -> List<KeyedEntry> {
  access.entries(db, senior, id)
}

export mutation add(senior: Staff, edit db: State, edit tx: Tx, id: Text, entry: Entry) {
  check_date(access.draft(db, senior, id).details.period, entry)
  check_names(entry)
  if db.entries.count_under(id) >= max_entries {
    fail calls.invalid("An exercise can have up to {max_entries} entries.")
  }

  db.entries.insert((id, tx.new_id()), Private(id, SavedEntry { entry }))
  db.count_revision(id)
}

export mutation update(
  senior: Staff,
  edit db: State,
  id: Text,
  entry_id: Text,
  change: Edit<Entry>,
) -> Entry {
  draft = access.draft(db, senior, id)
  entry = change.over(access.entry(db, senior, id, entry_id))
  check_date(draft.details.period, entry)
  check_names(entry)
  db.entries.put((id, entry_id), Private(id, SavedEntry { entry }))
  db.count_revision(id)
  entry
}

export mutation remove(senior: Staff, edit db: State, id: Text, seen: Seen<KeyedEntry>) {
  _ = access.draft(db, senior, id)
  entry_id = seen.value.id
  seen.check_unchanged(KeyedEntry { id: entry_id, entry: access.entry(db, senior, id, entry_id) })
  db.entries.remove((id, entry_id))
  db.count_revision(id)
}

fn check_date(period: Period, entry: Entry) {
  if entry.day_outside(period) is some(day) {
    fail calls.invalid("{period.label()} has no day {day}.")
  }
}

// Each difference that would be planted has to be one that a reader can see.
fn check_names(entry: Entry) {
  (slip, wrong) = (entry.slip, entry.wrong())
  visible = lookalikes.differences_to_a_reader(slip, wrong)
  if slip.differences_for_planting(wrong).first_where(part => not visible.has(part)) is some(part) {
    fail calls.invalid("{part.label}: the wrong version reads the same as the slip.")
  }

  if [slip, wrong].any(it => lookalikes.may_be_reordered(it.party + it.lot)) {
    fail calls.invalid("A name or cask mark has a hidden right-to-left mark. Type it in afresh.")
  }
}
