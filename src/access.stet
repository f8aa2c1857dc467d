// Who may see and do what. Queries and mutations get their rows from these functions, and don't
// test the user themselves. A `Staff` is a senior clerk or an admin.
import calls
import server/backend { Staff, Tx, User }
import server/private_rows
import ../share/entry { Entry, KeyedEntry }
import ../share/exercise { Round }
import ./dealing { EarlierCopy }
import ./roles { Role }
import ./rounds
import ./state { CopyKey, Exercise, State }
import ./work { FinishedRound, Line, Work, WorkWithLessons }

const no_such_exercise = "That exercise isn't here. It may have been withdrawn or deleted."
const not_started = "You haven't started this round of the exercise."

// What's saved of a trainee's work, for claims about what a reply is made from.
pub spec fn saved_work(db: State, id: Str, trainee_id: Str, round: Int) -> Work? {
  db.work(id, round, private_rows.read_as(trainee_id))
}

// ## Senior clerks

// Every exercise and its id, newest first.
pub fn all_exercises(db: State, _senior: Staff) -> List<(Text, Exercise)> {
  claim result.size == db.exercises.size()
  claim every id: Text {
    if db.exercises.has(id) {
      any listed in result { listed.0 == id }
    }
  }

  db.exercises.all().reversed().to_list()
}

pub fn exercise(db: State, _senior: Staff, id: Str) -> Exercise {
  db.exercises.get(id) else fail calls.not_found(no_such_exercise)
}

// An exercise that can still be edited.
pub fn draft(db: State, senior: Staff, id: Str) -> Exercise {
  found = exercise(db, senior, id)
  if found.status is not :draft {
    fail calls.invalid("This exercise has been published, so it can't be changed.")
  }

  found
}

pub fn entries(db: State, _senior: Staff, id: Str) -> List<KeyedEntry> {
  db.entries_in_order(private_rows.read_as(id))
}

pub fn entry(db: State, senior: Staff, id: Str, entry_id: Str) -> Entry {
  entries(db, senior, id).first_where(it => it.id == entry_id)?.entry
    else fail calls.not_found("That entry has been removed.")
}

// Each trainee's first copy of an exercise, by their id.
pub fn first_rounds(db: State, _senior: Staff, id: Str) -> Map<Text, Work> {
  claim every trainee_id: Text { result.get(trainee_id) == saved_work(db, id, trainee_id, 1) }

  var copies = Map<Text, Work>()
  for trainee_id in db.trainees_in(id) {
    if db.work(id, 1, private_rows.read_as(trainee_id)) is some(found) {
      copies[trainee_id] = found
    }
  }

  copies
}

// Every copy of an exercise, by its trainee's id and its round.
pub fn all_work(db: State, _senior: Staff, id: Str) -> Map<(Text, Int), Work> {
  claim every trainee_id: Text {
    every round: Int {
      result.get((trainee_id, round)) == saved_work(db, id, trainee_id, round)
    }
  }

  var copies = Map<(Text, Int), Work>()
  for (_, trainee_id, round) in db.copies_of(id) {
    if db.work(id, round, private_rows.read_as(trainee_id)) is some(found) {
      copies[(trainee_id, round)] = found
    }
  }

  copies
}

// ## Trainees

// The open exercises, and any others that they have a copy of, newest first.
pub fn exercises_for(db: State, user: User) -> List<(Text, Exercise)> {
  claim result == db.exercises.all().reversed().to_list().filter(((id, found)) => {
    found.status is :open or db.copies.row((id, user.id, 1)) is not none
  })

  newest_first = db.exercises.all().reversed().to_list()
  newest_first.filter(((id, found)) => found.status is :open or has_copy(db, user, id, 1))
}

// A draft gets the same answer as an exercise that doesn't exist.
pub fn published(db: State, id: Str) -> Exercise {
  claim if succeeds {
    result.status is not :draft and db.exercises.row(id) == result
  }

  if db.exercises.get(id) is some(found) and found.status is not :draft { return found }
  fail calls.not_found(no_such_exercise)
}

// Returns the id of whoever is making this change, unless they can read the answers.
pub fn acting_trainee(tx: Tx) -> Text {
  if tx.role >= Role.staff.rank() {
    fail calls.forbidden("Senior clerks can see the answers, so only trainees check a copy.")
  }

  tx.user_id
}

pub fn has_copy(db: State, user: User, id: Str, round: Int) -> Bool {
  db.copies.has((id, user.id, round))
}

// The round that they're on, or the last that they handed in. It's 1 if they haven't started.
pub fn latest_round(db: State, user: User, id: Str) -> Int {
  handed_in = db.hand_ins.count_under((id, user.id))
  if handed_in == 0 or has_copy(db, user, id, handed_in + 1) { handed_in + 1 } else { handed_in }
}

pub fn is_trainee(user: User) -> Bool { user.role < Role.staff.rank() }

pub fn find_own_work(db: State, user: User, id: Str, round: Int) -> Work? {
  claim result == saved_work(db, id, user.id, round)

  db.work(id, round, private_rows.read_as(user.id))
}

pub fn own_work(db: State, user: User, id: Str, round: Int) -> Work {
  find_own_work(db, user, id, round) else fail calls.not_found(not_started)
}

// Returns the trainee's id, if they have a copy that they can still work on.
pub fn working_trainee(db: State, tx: Tx, id: Str, round: Int) -> Text {
  trainee_id = acting_trainee(tx)
  if not db.copies.has((id, trainee_id, round)) { fail calls.not_found(not_started) }
  if db.hand_ins.has((id, trainee_id, round)) {
    fail calls.invalid("You've already handed this in, so it can't be changed.")
  }

  trainee_id
}

// Returns the lines for a trainee's next round. It reads the answers and the other copies, and
// gives away no more of them than that.
pub fn deal(db: State, id: Str, trainee_id: Str, round: Round, seed: u64) -> List<Line> {
  claim if succeeds and state.is_fair_copy(db, id, result) returns is_fair { is_fair }
  claim if succeeds {
    every other in db.copies_of(id) {
      db.lines(id, other.2, private_rows.read_as(other.1)) != result
    }
  }

  claim if succeeds and state.repeats_no_error(db, id, trainee_id, result) returns is_new { is_new }

  found = published(db, id)
  rounds.check_can_start(db, id, found, trainee_id, round)
  answers = db.entries_in_order(private_rows.read_as(id))
  earlier = earlier_copies(db, id, trainee_id)
  aim_from: List<FinishedRound> = if round == 1 { [] } else { finished_rounds(db, trainee_id) }
  dealing.new_copy(answers, found.details.errors_per_copy, round, earlier, aim_from, seed)
    else fail rounds.no_different_copy(round)
}

// Which lines are planted in each copy of the exercise, whoever's it is.
fn earlier_copies(db: State, id: Str, trainee_id: Str) -> List<EarlierCopy> {
  claim every key in db.copies_of(id) {
    if db.lines(id, key.2, private_rows.read_as(key.1)) is some(lines) {
      any other in result {
        other.is_own == (key.1 == trainee_id)
          and other.planting == lines.map(line => line.is_planted())
      }
    }
  }

  db.copies_of(id).filter_map(key => EarlierCopy {
    planting: (try db.lines(id, key.2, private_rows.read_as(key.1))).map(line => line.is_planted()),
    round: key.2,
    is_own: key.1 == trainee_id,
  })
}

// ## After hand-in

pub fn own_hand_ins(db: State, user: User) -> List<CopyKey> {
  claim result == db.hand_ins_of(user.id)

  db.hand_ins_of(user.id)
}

pub fn own_finished_rounds(db: State, user: User) -> List<FinishedRound> {
  claim result == finished_rounds(db, user.id)

  // Nothing in it is someone else's, or still being checked.
  claim every it in result {
    db.hand_ins.has((it.id, user.id, it.round))
      and saved_work(db, it.id, user.id, it.round) == it.work
  }

  finished_rounds(db, user.id)
}

pub fn trainee_finished_rounds(db: State, _senior: Staff, trainee_id: Str) -> List<FinishedRound> {
  claim if succeeds { result == finished_rounds(db, trainee_id) }

  if not db.names.has(trainee_id) { fail calls.not_found("There's no such person.") }
  finished_rounds(db, trainee_id)
}

// The work for each of their hand-ins.
fn finished_rounds(db: State, trainee_id: Str) -> List<FinishedRound> {
  spec keys = db.hand_ins_of(trainee_id)
  claim result.size == keys.size
  claim every i, it in result {
    keys[i] == (it.id, trainee_id, it.round)
      and it.work.handed_in == db.hand_ins.row(keys[i])
      and it.work.handed_in is not none
      and saved_work(db, it.id, trainee_id, it.round) == it.work
  }

  db.hand_ins_of(trainee_id).map(key => FinishedRound {
    id: key.0,
    round: key.2,
    work: db.work(key.0, key.2, private_rows.read_as(trainee_id))
      else panic("a hand-in has a copy"),
  })
}

pub fn own_work_with_lessons(db: State, user: User, id: Str, round: Int) -> WorkWithLessons {
  claim if succeeds { db.hand_ins.has((id, user.id, round)) }
  claim if succeeds { saved_work(db, id, user.id, round) == result.work }
  claim if succeeds {
    has_lessons_from(result, db.entries_in_order(private_rows.read_as(id)))
  }

  work_with_lessons(db, id, user.id, round)
}

pub fn trainee_work_with_lessons(
  db: State,
  _senior: Staff,
  id: Str,
  trainee_id: Str,
  round: Int,
) -> WorkWithLessons {
  claim if succeeds { db.hand_ins.has((id, trainee_id, round)) }

  work_with_lessons(db, id, trainee_id, round)
}

fn work_with_lessons(db: State, id: Str, trainee_id: Str, round: Int) -> WorkWithLessons {
  // The note on a sound line would describe a wrong version that's in someone else's copy.
  claim if succeeds {
    every i, marked in result.work.lines { marked.line.is_planted() or result.lessons[i] == "" }
  }

  claim if succeeds {
    has_lessons_from(result, db.entries_in_order(private_rows.read_as(id)))
  }

  work = db.work(id, round, private_rows.read_as(trainee_id))
    else fail calls.not_found("There's no such copy.")
  if work.handed_in is none { fail calls.forbidden("This copy hasn't been handed in yet.") }

  answers = db.entries_in_order(private_rows.read_as(id))
  var lessons = List.filled(work.lines.size, Text(""))
  for i, marked in work.lines {
    if marked.line.is_planted() { lessons[i] = answers[i].entry.lesson }
  }

  WorkWithLessons { work, lessons }
}

// Each planted line has its own entry's note, and no other line has one.
pub spec fn has_lessons_from(marked: WorkWithLessons, answers: [KeyedEntry]) -> Bool {
  marked.lessons.size == marked.work.lines.size and every i, lesson in marked.lessons {
    if marked.work.lines[i].line.is_planted() {
      answers.get(i)?.entry.lesson == lesson
    } else {
      lesson == ""
    }
  }
}
