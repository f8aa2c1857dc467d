// The rules that every change has to follow, whichever mutation, job or sign-up made it. If one is
// broken, nothing is saved. state.tests breaks each of them on purpose.
part of state

pub State is saved_state.Stored {
  keeps_members = true
  keeps_jobs = true
  staff_role = Role.staff.rank()  // The lowest rank for an export that takes `Staff`.

  fn rules(before: State, after: State, edit tx: saved_state.Tx) {
    State { names, exercises, entries, copies, marks, hand_ins } = after
    is_senior = tx.role >= Role.staff.rank()

    only_own_name = names.all_changes(before.names, (member_id, _, _) => member_id == tx.user_id)
    tx.guard_rule("only a senior clerk can set someone else's name", only_own_name or is_senior)

    writes_nothing = exercises.all_changes(before.exercises, (_, _, _) => false)
      and entries.all_changes(before.entries, (_, _, _) => false)
    kept_authors =
      tx.keeps_rule("only a senior clerk writes an exercise", is_senior or writes_nothing)
    proved require kept_authors

    kept_published =
      tx.keeps_rule("a published exercise can't be edited", edits_only_drafts(before, after))
    proved require kept_published

    keeps_origin = exercises.all_changes(before.exercises, (_, old_row, new_row) => {
      old_row is none or new_row is none or new_row?.origin == old_row?.origin
    })

    kept_links = tx.keeps_rule("an exercise's origin never changes", keeps_origin)
    proved require kept_links

    publishes_fit = exercises.all_changes(before.exercises, (id, _, _) => {
      before.is_published(id) or not after.is_published(id) or is_fit_to_publish(after, id)
    })

    kept_fit =
      tx.keeps_rule("an exercise needs enough entries and stock to be published", publishes_fit)
    proved require kept_fit

    hides_nothing = exercises.all_changes(before.exercises, (id, _, _) => {
      before.is_published(id) or not after.is_published(id) or shows_every_error(after, id)
    })

    kept_visible =
      tx.keeps_rule("an exercise is published only if each error can be seen", hides_nothing)
    proved require kept_visible

    stays_published = exercises.all_changes(before.exercises, (id, _, _) => {
      after.is_published(id) or not before.is_published(id) or copies.count_under(id) == 0
    })

    kept_in_use = tx.keeps_rule("an exercise that has copies can't be withdrawn", stays_published)
    proved require kept_in_use

    kept_copies =
      tx.keeps_rule("a copy never changes", copies.all_old_rows(before.copies, _ => false))
    proved require kept_copies

    takes_own_copy = copies.all_changes(before.copies, (key, _, dealt) => {
      not is_senior
        and key.1 == tx.user_id
        and dealt?.owner == tx.user_id
        and exercises.get(key.0)?.status == :open
    })

    kept_takers =
      tx.keeps_rule("a trainee takes their own copy, of an open exercise", takes_own_copy)
    proved require kept_takers

    is_fair = copies.all_changes(before.copies, (key, _, _) => {
      after.lines(key.0, key.2, private_rows.read_as(key.1)) is some(lines)
        and is_fair_copy(before, key.0, lines)
    })

    kept_fair =
      tx.keeps_rule("a copy has the right number of wrong versions, and no other errors", is_fair)
    proved require kept_fair

    is_new = copies.all_changes(before.copies, (key, _, _) => is_unlike_earlier(before, after, key))
    kept_apart = tx.keeps_rule("no two copies have the same set of errors", is_new)
    proved require kept_apart

    takes_next_round = copies.all_changes(before.copies, (key, _, _) => {
      key.2 == 1 or (key.2 > 1 and before.hand_ins.has((key.0, key.1, key.2 - 1)))
    })

    kept_in_turn =
      tx.keeps_rule("a round is dealt once the one before is handed in", takes_next_round)
    proved require kept_in_turn

    has_new_errors = copies.all_changes(before.copies, (key, _, _) => {
      after.lines(key.0, key.2, private_rows.read_as(key.1)) is some(lines)
        and repeats_no_error(before, key.0, key.1, lines)
    })

    kept_unmet = tx.keeps_rule("nobody is dealt an error that they've met", has_new_errors)
    proved require kept_unmet

    marks_own_copy = marks.all_changes(before.marks, (key, _, _) => {
      not is_senior and key.1 == tx.user_id and before.is_in_progress((key.0, key.1, key.2))
    })

    kept_marks =
      tx.keeps_rule("only its trainee marks a copy, until it's handed in", marks_own_copy)
    proved require kept_marks

    hands_in_own_copy = hand_ins.all_changes(before.hand_ins, (key, _, _) => {
      not is_senior and key.1 == tx.user_id and before.is_in_progress(key)
    })

    kept_hand_ins =
      tx.keeps_rule("only its trainee hands in a copy, and for good", hands_in_own_copy)
    proved require kept_hand_ins
  }
}

fn State.is_in_progress(self, key: CopyKey) -> Bool { @copies.has(key) and not @hand_ins.has(key) }

fn edits_only_drafts(before: State, after: State) -> Bool {
  keeps_details = after.exercises.all_changes(before.exercises, (id, old_row, new_row) => {
    not before.is_published(id) or new_row?.details == old_row?.details
  })

  keeps_details
    and after.entries.all_changes(before.entries, (key, _, _) => not before.is_published(key.0))
}

fn is_fit_to_publish(db: State, id: Str) -> Bool {
  exercise = db.exercises.get(id) else return false
  entries = db.entries_in_order(private_rows.read_as(id)).map(it => it.entry)
  readiness.obstacle(exercise.details, entries) is none
}

fn shows_every_error(db: State, id: Str) -> Bool {
  entries = db.entries_in_order(private_rows.read_as(id))
  entries.all(it => not lookalikes.same_to_a_reader(it.entry.slip, it.entry.wrong()))
}

// Each line is its slip or that slip's wrong version, and the right number are wrong. This doesn't
// call `Line.of`, or a mistake there would change the rule along with the code.
pub fn is_fair_copy(db: State, id: Str, lines: [Line]) -> Bool {
  errors = db.exercises.get(id)?.details.errors_per_copy else return false
  entries = db.entries_in_order(private_rows.read_as(id))
  lines.size == entries.size
    and lines.count(line => line.is_planted()) == errors
    and every i, line in lines {
      entry = entries[i].entry
      line.slip == entry.slip
        and line.written == if line.is_planted() { entry.wrong() } else { entry.slip }
    }
}

fn is_unlike_earlier(before: State, after: State, key: CopyKey) -> Bool {
  (id, trainee_id, round) = key
  lines = after.lines(id, round, private_rows.read_as(trainee_id)) else return false
  before.copies_of(id)
    .all(other => before.lines(id, other.2, private_rows.read_as(other.1)) != lines)
}

// No line is planted both here and in any copy that this trainee already has of the exercise.
pub fn repeats_no_error(db: State, id: Str, trainee_id: Str, lines: [Line]) -> Bool {
  db.copies_of(id).all(key => {
    not (key.1 == trainee_id
      and db.lines(id, key.2, private_rows.read_as(key.1)) is some(met)
      and share_an_error(lines, met))
  })
}

pub fn share_an_error(a: [Line], b: [Line]) -> Bool {
  any i in 0..min(a.size, b.size) { a[i].is_planted() and b[i].is_planted() }
}
