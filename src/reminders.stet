// What a trainee missed in earlier rounds, to have beside the copy that they're checking.
import server/backend { User }
import ../share/exercise { Round }
import ../share/lookalikes { same_to_a_reader }
import ../share/movement { Movement }
import ./access
import ./marking
import ./state { CopyKey, State }
import ./work { Line, MarkedLine, Work, WorkWithLessons }

const most_shown = 3

// `id`, `round` and `number` say which line of which copy it was.
pub data Reminder {
  id: Text,
  round: Int,
  number: Int,
  title: Text,
  slip: Movement,
  written: Movement,
  lesson: Text,
}

// `id` and `round` name the copy that they're checking.
export query mine(user: User, db: State, id: Text, round: Round = 1) -> List<Reminder> {
  spec own = access.saved_work(db, id, user.id, round)
  claim succeeds == (own is not none)
  claim if succeeds and own is some(work) {
    all = every_reminder(db, user, id, work.lines.map(it => it.line.slip))
    result == all[..min(all.size, 3)]
  }

  // Nobody is reminded of a catch, of another's miss, or of a round that they're still checking.
  claim if succeeds {
    every it in result { is_own_miss(db, user.id, it) }
  }

  // Nor of anything from this exercise or one that's linked to it, however that was edited.
  claim if succeeds {
    every it in result { it.id != id and not db.are_linked(it.id, id) }
  }

  // Nor of a line in the ledger that's in front of them.
  claim if succeeds and own is some(work) {
    every it in result {
      every marked in work.lines { not same_to_a_reader(marked.line.slip, it.slip) }
    }
  }

  slips = access.own_work(db, user, id, round).lines.map(it => it.line.slip)
  hand_ins = access.own_hand_ins(db, user)

  // A trainee may have hundreds of rounds, so this reads no more than it needs.
  var found = List<Reminder>()
  for done, key in hand_ins {
    invariant found == hand_ins[..done].flat_map(it => beside(db, user, id, slips, it))
    invariant every it in found { is_own_miss(db, user.id, it) }

    if found.size >= most_shown {
      prove hand_ins == hand_ins[..done] + hand_ins[done..]
      proof flat_map_join(hand_ins[..done], hand_ins[done..], it => beside(db, user, id, slips, it))
      break
    }

    found += beside(db, user, id, slips, key)
  }

  found.truncate(most_shown)
  found
}

spec fn every_reminder(db: State, user: User, id: Str, slips: [Movement]) -> [Reminder] {
  access.own_hand_ins(db, user).flat_map(key => beside(db, user, id, slips, key))
}

spec fn is_own_miss(db: State, trainee_id: Str, reminder: Reminder) -> Bool {
  db.hand_ins.has((reminder.id, trainee_id, reminder.round))
    and db.exercises.row(reminder.id)?.details.title == reminder.title
    and access.saved_work(db, reminder.id, trainee_id, reminder.round) is some(work)
    and is_miss_in(work, reminder)
}

spec fn is_miss_in(work: Work, reminder: Reminder) -> Bool {
  work.lines.get(reminder.number - 1) is some(marked)
    and marked.line == Line { slip: reminder.slip, written: reminder.written }
    and marked.line.is_planted()
    and marking.verdict(marked.line, marked.mark) is not :caught
}

// The misses in one round that can be shown beside these slips of exercise `id`. One from a linked
// exercise, or about one of the slips, could be the answer to a line. This isn't given the ledger,
// or the lack of a reminder could say that the line is planted.
pub fn beside(db: State, user: User, id: Str, slips: [Movement], key: CopyKey) -> List<Reminder> {
  claim every it in result { is_own_miss(db, user.id, it) }

  // A miss in an unlinked exercise is left out for no other reason, and the rest keep their order.
  claim if db.are_linked(key.0, id) {
    result.is_empty()
  } else {
    result == missed_in(db, user, key.0, key.2)
      .filter(it => every slip in slips { not same_to_a_reader(slip, it.slip) })
  }

  if db.are_linked(key.0, id) { return [] }
  missed_in(db, user, key.0, key.2)
    .filter(it => not slips.any(slip => same_to_a_reader(slip, it.slip)))
}

// The errors that they missed in a round that they've handed in, from the top of its ledger.
pub fn missed_in(db: State, user: User, id: Str, round: Int) -> List<Reminder> {
  claim every it in result { it.id == id and is_own_miss(db, user.id, it) }
  claim db.exercises.row(id) is some(saved)
    and access.own_work_with_lessons(db, user, id, round) returns handed_in
    and result == reminders_of(id, round, saved.details.title, handed_in)

  handed_in = access.own_work_with_lessons(db, user, id, round) catch _ {
    panic("a hand-in has a copy")
  }

  title = db.exercises.get(id)?.details.title else panic("an exercise that has copies stays")
  reminders_of(id, round, title, handed_in)
}

fn reminders_of(id: Str, round: Int, title: Str, handed_in: WorkWithLessons) -> List<Reminder> {
  claim result.map(it => it.number) == missed_numbers(handed_in.work.lines)
  claim every it in result {
    it.id == id
      and it.round == round
      and it.title == title
      and it.lesson == handed_in.lessons[it.number - 1]
      and is_miss_in(handed_in.work, it)
  }

  WorkWithLessons { work, lessons } = handed_in
  missed_numbers(work.lines).map(number => Reminder {
    id,
    round,
    number,
    title,
    slip: work.lines[number - 1].line.slip,
    written: work.lines[number - 1].line.written,
    lesson: lessons[number - 1],
  })
}

fn missed_numbers(lines: [MarkedLine]) -> List<Int> {
  claim every number: Int {
    result.has(number)
      == (lines.get(number - 1) is some(marked)
        and marked.line.is_planted()
        and marking.verdict(marked.line, marked.mark) is not :caught)
  }

  claim every i in 1..result.size { result[i - 1] < result[i] }

  var numbers = List<Int>()
  for i, marked in lines {
    if marking.verdict(marked.line, marked.mark).is_miss { numbers.push(i + 1) }
  }

  numbers
}
