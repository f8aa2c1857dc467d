// These tests break each rule in `State.rules` on purpose. The mutations never do, so nothing else
// would notice if a rule were weakened or removed.
import ./fixtures { four_entries, march }

fn sample_state() -> State {
  var sample = State {}
  sample.exercises.insert("draft", Exercise { details: march() })
  sample.exercises.insert("open", Exercise { details: march(), status: :open })
  for i in 0..4 { put_entry(edit sample, "open", "{i}", four_entries()[i]) }
  sample
}

fn put_entry(edit db: State, id: Str, entry_id: Str, entry: Entry) {
  db.entries.put((id, entry_id), Private(id, SavedEntry { entry }))
}

// Returns whether the rules let this user make an edit. Morag is the only senior clerk.
fn is_allowed(user_id: Str, make_edit: fn(edit State)) -> Bool {
  before = sample_state()
  role: Role = if user_id == "morag" { :staff } else { :member }
  var after = copy before, tx = saved_state.fake_tx(user_id, Moment.epoch(), role.rank())
  make_edit(edit after)
  saved_state.run_rules(before, after, edit tx)
  tx.broken_rule is none
}

test "only a senior clerk can set someone else's name" {
  expect is_allowed(each("ann", "morag"), db => db.names.put("ann", "Ann"))
  expect not is_allowed("bo", db => db.names.put("ann", "Ann"))
}

test "only a senior clerk writes an exercise" {
  user = each("morag", "ann")
  is_senior = user == "morag"
  expect is_allowed(user, db => db.exercises.put("new", Exercise { details: march() })) == is_senior
  expect is_allowed(user, db => db.exercises.remove("draft")) == is_senior
  expect is_allowed(user, db => put_entry(edit db, "draft", "0", four_entries()[0])) == is_senior
}

test "a published exercise can't be edited" {
  expect not is_allowed(
    "morag",
    db => put_entry(edit db, "open", each("0", "9"), four_entries()[1]),
  )
  expect not is_allowed("morag", db => db.entries.remove(("open", "0")))
  expect not is_allowed("morag", db => db.exercises.put("open", Exercise {
    details: march(1),
    status: :open,
  }))

  expect is_allowed("morag", db => db.exercises.put("open", Exercise {
    details: march(),
    status: :closed,
  }))
}
