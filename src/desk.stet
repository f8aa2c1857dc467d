// What a trainee does with their own copy. Each call names its round, so an old screen can't reach
// a later one. A page from before there were rounds names none, and means the first.
import calls { Edit, Seen }
import server/backend { After, Tx, User }
import server/private_rows { Private }
import ../share/exercise { Round }
import ../share/marks { Mark }
import ../share/movement { Movement }
import ./access
import ./sheet { Sheet }
import ./state { MarkKey, SavedCopy, SavedMark, State }
import ./work { MarkedLine }

export query my_sheet(user: User, db: State, id: Text, round: Round = 1) -> Sheet {
  // This never reads the answers, or asks whether a line is planted.
  claim never uses State.entries_in_order
  claim never uses work.Line.is_planted

  claim succeeds == (db.is_published(id) and access.saved_work(db, id, user.id, round) is not none)
  claim if succeeds {
    db.exercises.row(id) is some(saved)
      and access.saved_work(db, id, user.id, round) is some(own)
      and result == Sheet(saved.details, own)
  }

  Sheet(access.published(db, id).details, access.own_work(db, user, id, round))
}

// Deals a trainee's first copy, or goes again from the round before this one. The seed comes from
// outside the transaction, which can't use a port.
export mutation start(_user: User, id: Text, round: Round = 1) -> After<Start, ()> {
  After(Start { id, round, seed: Random.bytes(8).load_le64(0) })
}

data Start { id: Text, round: Round, seed: u64 }

Start is backend.Change {
  fn save(self, user: User, edit db: State, edit tx: Tx) {
    // It adds the round that was asked for, if that's new, and changes nothing else.
    claim identical(db, State { ..old db, copies: db.copies })
    claim db.copies.differs_only_at((old db).copies, (@id, tx.user_id, @round))
    claim if (old db).copies.has((@id, user.id, @round)) { succeeds and identical(db, old db) }

    // A second press, a late one, or one in another tab, leads to the same copy.
    if access.has_copy(db, user, @id, @round) { return }
    trainee_id = access.acting_trainee(tx)
    lines = access.deal(db, @id, trainee_id, @round, @seed)
    db.copies.insert((@id, trainee_id, @round), Private(trainee_id, SavedCopy { lines }))
  }
}

// `seen` is the mark that the line had on their screen, so that a late tick can't wipe out a newer
// correction.
export mutation set_mark(
  user: User,
  edit db: State,
  edit tx: Tx,
  id: Text,
  number: Int,
  seen: Seen<Mark>,
  mark: Mark,
  round: Round = 1,
) {
  claim if succeeds {
    saves_just(old db, db, (id, tx.user_id, round, number), mark)
  }

  current = own_line(db, user, id, round, number)
  seen.check_unchanged(
    current.mark,
    message: "You've just marked this line somewhere else. Look at it again.",
  )
  if mark is :corrected(correction) { check_correction(current.line.written, correction) }
  save_mark(edit db, tx, id, round, number, mark)
}

// A correction's form begins from their last correction, or else from the line as it's written.
export mutation correct(
  user: User,
  edit db: State,
  edit tx: Tx,
  id: Text,
  number: Int,
  change: Edit<Movement>,
  round: Round = 1,
) -> Movement {
  claim if succeeds {
    saves_just(old db, db, (id, tx.user_id, round, number), :corrected(result))
  }

  current = own_line(db, user, id, round, number)
  correction = change.over(current.mark.correction() else current.line.written)
  check_correction(current.line.written, correction)
  save_mark(edit db, tx, id, round, number, :corrected(correction))
  correction
}

// This line now has this mark, and no other line's has changed.
spec fn saves_just(before: State, after: State, key: MarkKey, mark: Mark) -> Bool {
  after.marks.row(key) == Private(key.1, SavedMark { mark })
    and after.marks.differs_only_at(before.marks, key)
}

fn own_line(db: State, user: User, id: Str, round: Round, number: Int) -> MarkedLine {
  lines = access.own_work(db, user, id, round).lines
  if number < 1 or number > lines.size { fail calls.invalid("Your ledger has no line {number}.") }
  lines[number - 1]
}

// This isn't given the slip, so its answer can't say whether the line is planted. It compares as
// planting does, since in an older copy a slip may differ from its line in a way no reader sees.
fn check_correction(written: Movement, correction: Movement) {
  // Any other could be what the slip says, so refusing it could put a catch out of reach.
  claim succeeds or correction.same_for_planting(written)

  if correction.same_for_planting(written) {
    fail calls.invalid("That's what the ledger already says. Change the part that's wrong.")
  }
}

fn save_mark(edit db: State, tx: Tx, id: Str, round: Round, number: Int, mark: Mark) {
  trainee_id = access.working_trainee(db, tx, id, round)
  db.marks.put((id, trainee_id, round, number), Private(trainee_id, SavedMark { mark }))
}

// `seen` is every line's mark, so that nobody hands in something other than what they're looking
// at.
export mutation hand_in(
  user: User,
  edit db: State,
  edit tx: Tx,
  id: Text,
  seen: Seen<List<Mark>>,
  round: Round = 1,
) {
  claim db.hand_ins.differs_only_at((old db).hand_ins, (id, tx.user_id, round))

  trainee_id = access.working_trainee(db, tx, id, round)
  marks = access.own_work(db, user, id, round).lines.map(it => it.mark)
  seen.check_unchanged(
    marks,
    message: "Your marks have just changed. Look them over, and hand in again.",
  )
  db.hand_ins.insert((id, trainee_id, round), tx.now)
}
