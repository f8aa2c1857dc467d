// What a trainee does with their own copy.
import calls { Seen }
import server/backend { After, Tx, User }
import server/private_rows { Private }
import ../share/marks { Mark }
import ./access
import ./sheet { Sheet }
import ./state { SavedCopy, SavedMark, State }

export query my_sheet(user: User, db: State, id: Text) -> Sheet {
  Sheet(access.published(db, id).details, access.own_work(db, user, id))
}

// The seed comes from outside the transaction, which can't use a port.
export mutation start(_user: User, id: Text) -> After<Start, ()> {
  After(Start { id, seed: Random.bytes(8).load_le64(0) })
}

data Start { id: Text, seed: u64 }

Start is backend.Change {
  fn save(self, user: User, edit db: State, edit tx: Tx) {
    // A second press, or one in another tab, leads to the same copy.
    if access.has_copy(db, user, @id) { return }
    trainee_id = access.acting_trainee(tx)
    lines = access.deal(db, @id, @seed)
    db.copies.insert((@id, trainee_id), Private(trainee_id, SavedCopy { lines }))
  }
}

// `seen` is the mark that the line had on their screen, so that a late tick can't wipe out a newer
// correction. No refusal depends on the slip, since that would say whether the line is planted.
export mutation set_mark(
  user: User,
  edit db: State,
  edit tx: Tx,
  id: Text,
  number: Int,
  seen: Seen<Mark>,
  mark: Mark,
) {
  trainee_id = access.working_trainee(db, tx, id)
  lines = access.own_work(db, user, id).lines
  if not 1 <= number <= lines.size { fail calls.invalid("Your ledger has no line {number}.") }

  current = lines[number - 1]
  seen.check_unchanged(
    current.mark,
    message: "You've just marked this line somewhere else. Look at it again.",
  )
  if mark is :corrected(correction) and correction.agrees_with(current.line.written) {
    fail calls.invalid("That's what the ledger already says. Change the part that's wrong.")
  }

  db.marks.put((id, trainee_id, number), Private(trainee_id, SavedMark { mark }))
}

// `seen` is every line's mark, so that nobody hands in something other than what they're looking
// at.
export mutation hand_in(user: User, edit db: State, edit tx: Tx, id: Text, seen: Seen<List<Mark>>) {
  trainee_id = access.working_trainee(db, tx, id)
  marks = access.own_work(db, user, id).lines.map(it => it.mark)
  seen.check_unchanged(
    marks,
    message: "Your marks have just changed. Look them over, and hand in again.",
  )
  db.hand_ins.insert((id, trainee_id), tx.now)
}
