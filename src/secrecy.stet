// Proves that before hand-in, no reply or refusal tells a trainee which lines are planted, or
// whether a correction is right. Nothing calls this code. Add a proof for each new export that a
// trainee can call.
//
// A trainee has to be sent both the ledger and the slips. So each proof compares two States in
// which the ledger reads the same, but the slips may be anything. Any line can then be planted in
// one and sound in the other, and any correction right in one and wrong in the other.
import calls { Edit, Seen }
import server/backend { Tx, User }
import server/private_rows
import ../share/exercise { Round }
import ../share/marks { Mark }
import ../share/movement { Movement }
import ./access
import ./assignments
import ./desk
import ./records
import ./reminders
import ./reviews
import ./sheet { Sheet, SheetLine }
import ./state { State }
import ./work { Line, Work }

// They may differ in the entries, in other people's copies, and in the slips of each copy that this
// trainee hasn't handed in.
pub spec fn are_twins(a: State, b: State, trainee_id: Str) -> Bool {
  reader = private_rows.read_as(trainee_id)
  differ_only_in_answers(a, b) and every id: Text {
    every round: Int {
      key = (id, trainee_id, round)
      a.copies.has(key) == b.copies.has(key)
        and ledgers_match(a.lines(id, round, reader), b.lines(id, round, reader))
        and if a.hand_ins.has(key) { a.lines(id, round, reader) == b.lines(id, round, reader) }
    }
  }
}

spec fn differ_only_in_answers(a: State, b: State) -> Bool {
  identical(a, State { ..b, entries: a.entries, copies: a.copies })
}

spec fn ledgers_match(a: List<Line>?, b: List<Line>?) -> Bool {
  (some(ours), some(theirs)) = (a, b) else return a is none and b is none
  ours.size == theirs.size and every i, line in ours { line.written == theirs[i].written }
}

type Outcome<T, E> = replied(T) | refused(E)

fn outcome<T, E>(call: fn() -> T fails E) -> Outcome<T, E> {
  :replied(call() catch refusal { return :refused(refusal) })
}

pub fn sheet_tells_nothing(
  a: State,
  b: State,
  user: User,
  id: Text,
  round: Round,
) -> ProofOnly<Bool> fails nothing {
  proved require are_twins(a, b, user.id)
  claim result

  (first, second) = (
    outcome(() => desk.my_sheet(user, a, id, round: round)),
    outcome(() => desk.my_sheet(user, b, id, round: round)),
  )
  if first is :replied(ours) and second is :replied(theirs) {
    return proof_only(differ_only_in_slips(ours, theirs))
  }

  proof_only(identical(first, second))
}

spec fn differ_only_in_slips(a: Sheet, b: Sheet) -> Bool {
  identical(a, Sheet { ..b, lines: a.lines })
    and a.lines.size == b.lines.size
    and every i, line in a.lines { line == SheetLine { ..b.lines[i], slip: line.slip } }
}

pub fn list_tells_nothing(a: State, b: State, user: User) -> ProofOnly<Bool> fails nothing {
  proved require are_twins(a, b, user.id)
  claim result

  // Both list the same exercises.
  listed = a.exercises.all().reversed().to_list()
  prove listed == b.exercises.all().reversed().to_list()
  prove every id: Text {
    a.copies.has((id, user.id, 1)) == b.copies.has((id, user.id, 1))
  }

  prove listed.filter(
    ((id, found)) => found.status is :open or a.copies.row((id, user.id, 1)) is not none
  )
    == listed.filter(
      ((id, found)) => found.status is :open or b.copies.row((id, user.id, 1)) is not none
    )

  first = outcome(() => assignments.mine(user, a))
  second = outcome(() => assignments.mine(user, b))
  if first is :replied(ours) and second is :replied(theirs) {
    prove ours.size == theirs.size
    prove every i, it in ours { it.id == theirs[i].id and it.cover == theirs[i].cover }
    prove every i, it in ours { it.round == theirs[i].round }
    prove every i, it in ours { it.progress == theirs[i].progress } by {
      spec (in_a, in_b) = (
        access.find_own_work(a, user, it.id, it.round),
        access.find_own_work(b, user, it.id, it.round),
      )
      if in_a is some(work) and in_b is some(twin) { progress_tells_nothing(work, twin) }
    }

    prove every i, it in ours { it.next_round == theirs[i].next_round }
  }

  proof_only(identical(first, second))
}

proof fn progress_tells_nothing(work: Work, twin: Work) {
  require work.lines.size == twin.lines.size
  require every i, it in work.lines { it.mark == twin.lines[i].mark }
  require (work.handed_in is none and twin.handed_in is none) or work == twin
  claim assignments.progress_of(work) == assignments.progress_of(twin)
}

pub fn early_review_tells_nothing(
  a: State,
  b: State,
  user: User,
  id: Text,
  round: Round,
) -> ProofOnly<Bool> fails nothing {
  proved require are_twins(a, b, user.id) and not a.hand_ins.has((id, user.id, round))
  claim result

  first = outcome(() => reviews.mine(user, a, id, round: round))
  second = outcome(() => reviews.mine(user, b, id, round: round))
  prove first is :refused(_) and second is :refused(_)
  proof_only(identical(first, second))
}

pub fn record_tells_nothing(a: State, b: State, user: User) -> ProofOnly<Bool> fails nothing {
  proved require are_twins(a, b, user.id)
  claim result

  (ours, theirs) = (access.own_finished_rounds(a, user), access.own_finished_rounds(b, user))
  prove ours.size == theirs.size
  prove every i, it in ours { it.id == theirs[i].id and it.round == theirs[i].round }
  prove every i, it in ours {
    it.work.lines.map(marked => marked.line) == theirs[i].work.lines.map(marked => marked.line)
  }

  prove every i, it in ours { it.work == theirs[i].work }
  first = outcome(() => records.mine(user, a))
  second = outcome(() => records.mine(user, b))
  proof_only(identical(first, second))
}

// Reminders go by a copy's slips, so here it's the other way round: the slips are the same, and the
// ledger of each copy that isn't handed in may say anything.
spec fn have_same_slips(a: State, b: State, trainee_id: Str) -> Bool {
  reader = private_rows.read_as(trainee_id)
  identical(a, State { ..b, copies: a.copies }) and every id: Text {
    every round: Int {
      (ours, theirs) = (a.lines(id, round, reader), b.lines(id, round, reader))
      slips_match(ours, theirs) and if a.hand_ins.has((id, trainee_id, round)) { ours == theirs }
    }
  }
}

spec fn slips_match(a: List<Line>?, b: List<Line>?) -> Bool {
  (some(ours), some(theirs)) = (a, b) else return a is none and b is none
  ours.size == theirs.size and every i, line in ours { line.slip == theirs[i].slip }
}

pub fn reminders_tell_nothing(
  a: State,
  b: State,
  user: User,
  id: Text,
  round: Round,
) -> ProofOnly<Bool> fails nothing {
  proved require have_same_slips(a, b, user.id)
  claim result

  first = outcome(() => reminders.mine(user, a, id, round: round))
  second = outcome(() => reminders.mine(user, b, id, round: round))
  hand_ins = access.own_hand_ins(a, user)
  prove hand_ins == access.own_hand_ins(b, user)
  (in_a, in_b) =
    (access.find_own_work(a, user, id, round), access.find_own_work(b, user, id, round))
  prove (in_a is none) == (in_b is none)
  if in_a is some(ours) and in_b is some(theirs) {
    slips = ours.lines.map(it => it.line.slip)
    prove slips == theirs.lines.map(it => it.line.slip)

    // Like the other proofs, this is for calls that return.
    _ = hand_ins.map(key => reminders.beside(a, user, id, slips, key))
    _ = hand_ins.map(key => reminders.beside(b, user, id, slips, key))
    prove every key in hand_ins {
      reminders.beside(a, user, id, slips, key) == reminders.beside(b, user, id, slips, key)
    } by {
      if not a.are_linked(key.0, id) { misses_tell_nothing(a, b, user, key.0, key.2) }
    }

    proof flat_map_same(
      hand_ins,
      key => reminders.beside(a, user, id, slips, key),
      hand_ins,
      key => reminders.beside(b, user, id, slips, key),
    )
    prove first is :replied(from_a) and second is :replied(from_b) and from_a == from_b
  }

  proof_only(identical(first, second))
}

// A round that's handed in has the same lines, marks and notes in both.
proof fn misses_tell_nothing(a: State, b: State, user: User, id: Str, round: Int) {
  require have_same_slips(a, b, user.id) and a.hand_ins.has((id, user.id, round))
  claim if reminders.missed_in(a, user, id, round) returns ours
      and reminders.missed_in(b, user, id, round) returns theirs {
    ours == theirs
  }
}

// A write leaves the two as twins, so no series of calls tells more than one does.
pub fn marking_tells_nothing(
  edit a: State,
  edit b: State,
  user: User,
  edit tx: Tx,
  id: Text,
  round: Round,
  number: Int,
  seen: Seen<Mark>,
  mark: Mark,
) -> ProofOnly<Bool> fails nothing {
  proved require are_twins(a, b, user.id) and tx.user_id == user.id
  claim result

  first = outcome(() => desk.set_mark(user, edit a, edit tx, id, number, seen, mark, round: round))
  second = outcome(() => desk.set_mark(user, edit b, edit tx, id, number, seen, mark, round: round))
  proof_only(identical(first, second) and are_twins(a, b, user.id))
}

pub fn correcting_tells_nothing(
  edit a: State,
  edit b: State,
  user: User,
  edit tx: Tx,
  id: Text,
  round: Round,
  number: Int,
  change: Edit<Movement>,
) -> ProofOnly<Bool> fails nothing {
  proved require are_twins(a, b, user.id) and tx.user_id == user.id
  claim result

  first = outcome(() => desk.correct(user, edit a, edit tx, id, number, change, round: round))
  second = outcome(() => desk.correct(user, edit b, edit tx, id, number, change, round: round))
  proof_only(identical(first, second) and are_twins(a, b, user.id))
}

// A hand-in is never refused because errors are left.
pub fn handing_in_tells_nothing(
  edit a: State,
  edit b: State,
  user: User,
  edit tx: Tx,
  id: Text,
  round: Round,
  seen: Seen<List<Mark>>,
) -> ProofOnly<Bool> fails nothing {
  proved require are_twins(a, b, user.id) and tx.user_id == user.id
  claim result

  first = outcome(() => desk.hand_in(user, edit a, edit tx, id, seen, round: round))
  second = outcome(() => desk.hand_in(user, edit b, edit tx, id, seen, round: round))
  proof_only(identical(first, second))
}
