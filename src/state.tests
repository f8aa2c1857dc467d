// These tests break each rule in `State.rules` on purpose. The mutations never do, so nothing else
// would notice if a rule were weakened or removed.
import ./fixtures { march }

fn sample_state() -> State {
  var sample = State {}
  sample.exercises.insert("draft", Exercise { details: march() })
  sample
}

// Returns whether the rules let this user make an edit. Morag is the only senior clerk.
fn is_allowed(user_id: Str, make_edit: fn(edit State)) -> Bool {
  before = sample_state()
  role: Role = if user_id == "morag" { :staff } else { :member }
  var after = copy before, tx = saved_state.fake_tx(user_id, Moment.epoch(), role.rank())
  make_edit(edit after)
  saved_state.run_rules(before, after, edit tx)
  tx.broken_rule is none
}

test "only a senior clerk can set someone else's name" {
  expect is_allowed(each("ann", "morag"), db => db.names.put("ann", "Ann"))
  expect not is_allowed("bo", db => db.names.put("ann", "Ann"))
}

test "only a senior clerk writes an exercise" {
  user = each("morag", "ann")
  is_senior = user == "morag"
  expect is_allowed(user, db => db.exercises.put("new", Exercise { details: march() })) == is_senior
  expect is_allowed(user, db => db.exercises.remove("draft")) == is_senior
}
