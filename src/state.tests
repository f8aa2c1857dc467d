// These tests break each rule in `State.rules` on purpose. The mutations never do, so nothing else
// would notice if a rule were weakened or removed.
import ../share/entry { Changes }
import ./fixtures { copy_with, four_entries, march }

// Ann is checking her copy of the open exercise, Cy has handed his in, and Bo has none.
fn sample_state() -> State {
  var sample = State {}
  sample.exercises.insert("draft", Exercise { details: march() })
  sample.exercises.insert("copy", Exercise { details: march(), origin: "open" })
  sample.exercises.insert("open", Exercise { details: march(), status: :open })
  for i in 0..4 { put_entry(edit sample, "open", "{i}", four_entries()[i]) }
  sample.exercises.insert("closed", Exercise { details: march(), status: :closed })
  for i in 0..4 { put_entry(edit sample, "closed", "{i}", four_entries()[i]) }
  put_copy(edit sample, "open", "ann", copy_with([1, 2]))
  put_copy(edit sample, "open", "cy", copy_with([2, 4]))
  put_tick(edit sample, "cy", 1)
  sample.hand_ins.insert(("open", "cy", 1), Moment.epoch())
  sample
}

fn put_tick(edit db: State, trainee_id: Str, number: Int, round: Int = 1) {
  db.marks.put(("open", trainee_id, round, number), Private(trainee_id, SavedMark {
    mark: :ticked,
  }))
}

fn put_copy(edit db: State, id: Str, trainee_id: Str, lines: [Line], round: Int = 1) {
  db.copies.put((id, trainee_id, round), Private(trainee_id, SavedCopy { lines }))
}

fn put_entry(edit db: State, id: Str, entry_id: Str, entry: Entry) {
  db.entries.put((id, entry_id), Private(id, SavedEntry { entry }))
}

// Returns whether the rules let this user make an edit. Morag is the only senior clerk.
fn is_allowed(user_id: Str, make_edit: fn(edit State)) -> Bool {
  before = sample_state()
  role: Role = if user_id == "morag" { :staff } else { :member }
  var after = copy before, tx = saved_state.fake_tx(user_id, Moment.epoch(), role.rank())
  make_edit(edit after)
  saved_state.run_rules(before, after, edit tx)
  tx.broken_rule is none
}

test "only a senior clerk can set someone else's name" {
  expect is_allowed(each("ann", "morag"), db => db.names.put("ann", "Ann"))
  expect not is_allowed("bo", db => db.names.put("ann", "Ann"))
}

test "only a senior clerk writes an exercise" {
  user = each("morag", "ann")
  is_senior = user == "morag"
  expect is_allowed(user, db => db.exercises.put("new", Exercise { details: march() })) == is_senior
  expect is_allowed(user, db => db.exercises.remove("draft")) == is_senior
  expect is_allowed(user, db => put_entry(edit db, "draft", "0", four_entries()[0])) == is_senior
}

test "a published exercise can't be edited" {
  expect not is_allowed(
    "morag",
    db => put_entry(edit db, "open", each("0", "9"), four_entries()[1]),
  )
  expect not is_allowed("morag", db => db.entries.remove(("open", "0")))
  expect not is_allowed("morag", db => db.exercises.put("open", Exercise {
    details: march(1),
    status: :open,
  }))

  expect is_allowed("morag", db => db.exercises.put("open", Exercise {
    details: march(),
    status: :closed,
  }))
}

test "an exercise's origin never changes" {
  duplicate = Exercise { details: march(), origin: "open" }
  expect is_allowed("morag", db => db.exercises.put("new", duplicate))
  expect not is_allowed("morag", db => db.exercises.put("draft", duplicate))
  expect not is_allowed("morag", db => db.exercises.put("copy", Exercise { details: march() }))
}

// In pure alcohol its three slips are -200, +140 and -50.
fn publish_three(edit db: State, details: Details, status: Status) {
  for i in 1..4 { put_entry(edit db, "draft", "{i}", four_entries()[i]) }
  db.exercises.put("draft", Exercise { details, status })
}

test "an exercise needs enough entries and stock to be published" {
  status: Status = each(:open, :closed)
  (enough, short) =
    (Details { ..march(), opening_balance: 200 }, Details { ..march(), opening_balance: 199.99 })
  expect is_allowed("morag", db => publish_three(edit db, enough, status))
  expect not is_allowed("morag", db => publish_three(edit db, short, status))
  expect not is_allowed("morag", db => publish_three(edit db, march(3), status))
  expect not is_allowed("morag", db => db.exercises.put("new", Exercise {
    details: march(),
    status,
  }))
}

// An earlier release let such an entry be saved, and a duplicate keeps it.
test "an exercise isn't published with an error that nobody can see" {
  unseen = Entry { ..four_entries()[0], changes: Changes { lot: "C\u{2011}2" } }
  expect not is_allowed("morag", db => {
    put_entry(edit db, "draft", "0", unseen)
    publish_three(edit db, march(), :open)
  })
}

test "an exercise that has copies can't be withdrawn" {
  expect not is_allowed("morag", db => db.exercises.put("open", Exercise { details: march() }))
  expect not is_allowed("morag", db => db.exercises.remove("open"))
  expect is_allowed("morag", db => db.exercises.put("closed", Exercise { details: march() }))
}

test "a copy never changes" {
  user = each("ann", "bo", "morag")
  expect not is_allowed(user, db => put_copy(edit db, "open", "ann", copy_with([3, 4])))
  expect not is_allowed(user, db => db.copies.remove(("open", "ann", 1)))
}

test "a trainee takes their own copy, of an open exercise" {
  lines = copy_with([1, 3])
  expect is_allowed("bo", db => put_copy(edit db, "open", "bo", lines))
  expect not is_allowed("ann", db => put_copy(edit db, "open", "bo", lines))
  expect not is_allowed("morag", db => put_copy(edit db, "open", "morag", lines))
  expect not is_allowed("bo", db => put_copy(edit db, "closed", "bo", lines))
}

test "a copy has the right number of wrong versions, and no other errors" {
  planted: List<Int> = each([3], [2, 3, 4])
  expect not is_allowed("bo", db => put_copy(edit db, "open", "bo", copy_with(planted)))

  var invented = copy_with([3])
  invented[0].written.litres = 7
  expect not is_allowed("bo", db => put_copy(edit db, "open", "bo", invented))
  expect not is_allowed("bo", db => put_copy(edit db, "open", "bo", copy_with([1, 3])[..3]))
  expect not is_allowed("bo", db => put_copy(edit db, "open", "bo", copy_with([1, 3]).reversed()))

  var respelled = copy_with([1, 3]), forged = copy_with([1, 3])
  respelled[1].written.party = "BOTTLING HALL"
  forged[0].slip.litres = 7
  expect not is_allowed("bo", db => put_copy(edit db, "open", "bo", respelled))
  expect not is_allowed("bo", db => put_copy(edit db, "open", "bo", forged))
}

test "no two copies have the same set of errors" {
  planted: List<Int> = each([1, 2], [2, 4])
  expect not is_allowed("bo", db => put_copy(edit db, "open", "bo", copy_with(planted)))
}

test "a round is dealt once the one before is handed in" {
  expect is_allowed("cy", db => put_copy(edit db, "open", "cy", copy_with([1, 3]), round: 2))
  expect not is_allowed(
    "cy",
    db => put_copy(edit db, "open", "cy", copy_with([1, 3]), round: each(-1, 0, 3)),
  )
  user = each("ann", "bo")
  expect not is_allowed(user, db => put_copy(edit db, "open", user, copy_with([3, 4]), round: 2))
}

test "nobody is dealt an error that they've met" {
  planted: List<Int> = each([2, 3], [1, 4])
  expect not is_allowed("cy", db => put_copy(edit db, "open", "cy", copy_with(planted), round: 2))
  expect is_allowed("bo", db => put_copy(edit db, "open", "bo", copy_with(planted)))
}

// Di has handed in two rounds of an exercise that plants one error, and Ed one.
fn may_deal_after_two_rounds(trainee_id: Str, round: Int, planted: Int) -> Bool {
  var before = sample_state(), tx = saved_state.fake_tx(trainee_id, Moment.epoch(), 0)
  before.exercises.insert("single", Exercise { details: march(1), status: :open })
  for i in 0..4 { put_entry(edit before, "single", "{i}", four_entries()[i]) }
  for i, (whose, number) in [("di", 1), ("di", 2), ("ed", 1)] {
    put_copy(edit before, "single", whose, copy_with([i + 1]), round: number)
    before.hand_ins.insert(("single", whose, number), Moment.epoch())
  }

  var after = copy before
  put_copy(edit after, "single", trainee_id, copy_with([planted]), round: round)
  saved_state.run_rules(before, after, edit tx)
  tx.broken_rule is none
}

test "no two copies have the same set of errors, whichever rounds they are" {
  (trainee_id, round) = each(("bo", 1), ("ed", 2), ("di", 3))
  planted = each(1..=4)
  expect may_deal_after_two_rounds(trainee_id, round, planted) == (planted == 4)
}

test "only its trainee marks a copy, until it's handed in" {
  expect is_allowed("ann", db => put_tick(edit db, "ann", 1))
  expect not is_allowed(each("cy", "morag"), db => put_tick(edit db, "ann", 1))
  expect not is_allowed("bo", db => put_tick(edit db, "bo", 1))
  expect not is_allowed("cy", db => put_tick(edit db, "cy", 2))
  expect not is_allowed("ann", db => put_tick(edit db, "ann", 1, round: 2))
  expect not is_allowed("cy", db => db.marks.remove(("open", "cy", 1, 1)))
}

test "only its trainee hands in a copy, and for good" {
  later = Moment.epoch() + 1h
  expect is_allowed("ann", db => db.hand_ins.put(("open", "ann", 1), later))
  expect not is_allowed(each("cy", "morag"), db => db.hand_ins.put(("open", "ann", 1), later))
  expect not is_allowed("bo", db => db.hand_ins.put(("open", "bo", 1), later))
  expect not is_allowed("cy", db => db.hand_ins.put(("open", "cy", 1), later))
  expect not is_allowed("cy", db => db.hand_ins.remove(("open", "cy", 1)))
}
