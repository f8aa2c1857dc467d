// What a trainee does with their own copy.
import server/backend { After, Tx, User }
import server/private_rows { Private }
import ./access
import ./sheet { Sheet }
import ./state { SavedCopy, State }

export query my_sheet(user: User, db: State, id: Text) -> Sheet {
  Sheet(access.published(db, id).details, access.own_lines(db, user, id))
}

// The seed comes from outside the transaction, which can't use a port.
export mutation start(_user: User, id: Text) -> After<Start, ()> {
  After(Start { id, seed: Random.bytes(8).load_le64(0) })
}

data Start { id: Text, seed: u64 }

Start is backend.Change {
  fn save(self, user: User, edit db: State, edit tx: Tx) {
    // A second press, or one in another tab, leads to the same copy.
    if access.has_copy(db, user, @id) { return }
    trainee_id = access.acting_trainee(tx)
    lines = access.deal(db, @id, @seed)
    db.copies.insert((@id, trainee_id), Private(trainee_id, SavedCopy { lines }))
  }
}
