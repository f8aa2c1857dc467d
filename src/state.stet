// What the server saves. Rows are held in memory, and each change is synced to a log on disk before
// the reply is sent.
part rules

import server/members
import server/private_rows { Private, Reader }
import server/saved_state
import server/store
import ../share/entry { Entry, KeyedEntry }
import ../share/exercise { Details, Status }
import ../share/lookalikes
import ../share/marks { Mark }
import ../share/readiness
import ./roles { Role }
import ./work { Line, MarkedLine, Work }

// A form shows the message that follows each `where`.
pub type UserName = Text
  where not it.is_blank() and it.char_count() <= 100, "Enter a name of up to 100 characters."

// `revision` goes up with each change to it or its entries, so nobody publishes what they haven't
// seen. A duplicate's `origin` is the id of the exercise that its chain of duplicates began with,
// which may have been deleted since.
pub data Exercise {
  details: Details,
  status: Status = :draft,
  revision: Int = 0,
  origin: Text? = none,
}

// An Entry comes from a form, so whatever only the server may set belongs beside it, here.
pub data SavedEntry { entry: Entry }

pub data SavedCopy { lines: List<Line> }
pub data SavedMark { mark: Mark }

pub type CopyKey = (Text, Text, Int)       // the exercise's id, the trainee's, and the round
pub type MarkKey = (Text, Text, Int, Int)  // its copy's key, and a line's number

pub type State {
  // By user id. Show these to others, and not email addresses.
  pub names: store.Table<Text, UserName> = store.Table(),
  pub exercises: store.Table<Text, Exercise> = store.Table(),  // by id

  // By exercise and id. These hold the answers, so they're private, and owned by their exercise.
  pub entries: store.Table<(Text, Text), Private<SavedEntry>> = store.Table(),

  // Copies and marks are owned by their trainee.
  pub copies: store.Table<CopyKey, Private<SavedCopy>> = store.Table(),
  pub marks: store.Table<MarkKey, Private<SavedMark>> = store.Table(),
  pub hand_ins: store.Table<CopyKey, Moment> = store.Table(),
}

pub State is store.Tables {
  copies as store.key_version(2, by: copy_in_round_one)
  marks as store.key_version(2, by: mark_in_round_one)
  hand_ins as store.key_version(2, by: copy_in_round_one)
}

// Before there were rounds, a trainee had one copy of each exercise.
fn copy_in_round_one(key: (Text, Text)) -> CopyKey? { (key.0, key.1, 1) }
fn mark_in_round_one(key: (Text, Text, Int)) -> MarkKey? { (key.0, key.1, 1, key.2) }

pub const database = saved_state.Database<State>.new()

// Users sign in with an email address that they've shown is theirs. Their session is in a cookie.
pub const store_options: saved_state.Options = saved_state.Options {
  members: members.Options {
    token_transport: :cookie,
    names: :confirmed_emails,
    // So that an admin who leaves can be removed by another. Any admin can then demote or disable
    // the rest, so say that in your README.
    top_role: Role.admin.rank(),
  },
}

pub fn State.is_published(self, id: Str) -> Bool {
  @exercises.get(id) is some(found) and found.status is not :draft
}

// An exercise that isn't a duplicate is its own origin.
pub fn State.origin_of(self, id: Str) -> Text { @exercises.get(id)?.origin else Text(id) }

// Whether they're the same exercise, or linked by duplicating, either way and in any number of
// steps.
pub fn State.are_linked(self, a: Str, b: Str) -> Bool { @origin_of(a) == @origin_of(b) }

// The entries of the exercise that `reader` is for, in the ledger's order. Within a day receipts
// come first, so that spirit doesn't leave before it has arrived.
pub fn State.entries_in_order(self, reader: Reader) -> List<KeyedEntry> {
  claim result.size == @entries.count_in(:under(reader.owner))
  claim every id: Text {
    if @entries.has((reader.owner, id)) {
      any listed in result { listed.id == id }
    }
  }

  claim every listed in result {
    @entries.row((reader.owner, listed.id)) is some(stored)
      and stored.read(reader)?.entry == listed.entry
  }

  claim every i in 1..result.size { goes_before(result[i - 1], result[i]) }

  rows = @entries.all().under(reader.owner).to_list()
  var found = rows.map(((key, stored)) => KeyedEntry {
    id: key.1,
    entry: stored.read(reader)?.entry else panic("an entry is owned by its exercise"),
  })

  prove every id: Text {
    if @entries.has((reader.owner, id)) {
      any row in rows { row.0.1 == id }
    }
  }

  prove every i, row in rows { found[i].id == row.0.1 }

  prove every listed in found {
    @entries.row((reader.owner, listed.id)) is some(stored)
      and stored.read(reader)?.entry == listed.entry
  }

  found.sort_by(it => (it.entry.slip.day, it.entry.slip.direction is :removal, it.id[..]))
  found
}

// An entry that was entered later has a greater id.
spec fn goes_before(first: KeyedEntry, second: KeyedEntry) -> Bool {
  (a, b) = (first.entry.slip, second.entry.slip)
  if a.day != b.day { return a.day < b.day }
  if a.direction != b.direction { return a.direction is :receipt }
  first.id <= second.id
}

// Every copy of this exercise, whoever's and whichever round it is.
pub fn State.copies_of(self, id: Str) -> List<CopyKey> {
  claim every key: CopyKey { result.has(key) == (key.0 == id and @copies.has(key)) }

  @copies.all().under(id).keys()
}

// The ids of everyone who has started this exercise.
pub fn State.trainees_in(self, id: Str) -> List<Text> {
  claim every trainee_id: Text { result.has(trainee_id) == @copies.has((id, trainee_id, 1)) }

  @copies_of(id).filter(key => key.2 == 1).map(key => key.1)
}

// Each round that a trainee has handed in, of any exercise, latest first.
pub fn State.hand_ins_of(self, trainee_id: Str) -> List<CopyKey> {
  claim result.size == @hand_ins.all().to_list().count(it => it.0.1 == trainee_id)
  claim every key: CopyKey {
    result.has(key) == (key.1 == trainee_id and @hand_ins.has(key))
  }

  claim every i in 1..result.size {
    @hand_ins.row(result[i - 1]) is some(later)
      and @hand_ins.row(result[i]) is some(earlier)
      and later >= earlier
  }

  latest_first(@hand_ins.all().to_list(), trainee_id).map(it => it.0)
}

// Of two rounds that were handed in at the same moment, the later is first.
fn latest_first(hand_ins: [(CopyKey, Moment)], trainee_id: Str) -> List<(CopyKey, Moment)> {
  claim is_permutation(result, hand_ins.filter(it => it.0.1 == trainee_id))
  claim every it in result { it.0.1 == trainee_id and hand_ins.has(it) }
  claim every i in 1..result.size { result[i - 1].1 >= result[i].1 }

  var own = hand_ins.filter(it => it.0.1 == trainee_id)
  own.sort_by(it => (it.1, it.0.2))
  own.reversed()
}

// The lines in one round of the trainee that `reader` is for.
pub fn State.lines(self, id: Str, round: Int, reader: Reader) -> List<Line>? {
  stored = try @copies.get((id, reader.owner, round))
  stored.read(reader)?.lines
}

pub fn State.work(self, id: Str, round: Int, reader: Reader) -> Work? {
  claim (result is none) == (@lines(id, round, reader) is none)
  claim if result is some(found) {
    found.handed_in == @hand_ins.row((id, reader.owner, round))
      and @lines(id, round, reader) == found.lines.map(it => it.line)
      and every i, marked in found.lines {
        if @marks.row((id, reader.owner, round, i + 1)) is some(stored) {
          stored.read(reader)?.mark == marked.mark
        } else {
          marked.mark is :unchecked
        }
      }
  }

  lines = try @lines(id, round, reader)
  Work {
    lines: List.filled_by(lines.size, i => MarkedLine {
      line: lines[i],
      mark: @mark(id, round, i + 1, reader),
    }),
    handed_in: @hand_ins.get((id, reader.owner, round)),
  }
}

fn State.mark(self, id: Str, round: Int, number: Int, reader: Reader) -> Mark {
  stored = @marks.get((id, reader.owner, round, number)) else return :unchecked
  stored.read(reader)?.mark else panic("a mark is owned by its trainee")
}

pub fn State.count_revision(edit self, id: Str) {
  _ = @exercises.update(id, exercise => { exercise.revision += 1 })
}
