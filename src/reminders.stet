// What a trainee missed in earlier rounds, to have beside the copy that they're checking.
import server/backend { User }
import ../share/exercise { Round }
import ../share/lookalikes { read_alike }
import ../share/movement { Movement }
import ./access
import ./marking
import ./state { State }

const most_shown = 3

// `id`, `round` and `number` say which line of which copy it was.
pub data Reminder {
  id: Text,
  round: Int,
  number: Int,
  title: Text,
  slip: Movement,
  written: Movement,
  lesson: Text,
}

// `id` and `round` name the copy that they're checking.
export query mine(user: User, db: State, id: Text, round: Round = 1) -> List<Reminder> {
  slips = access.own_work(db, user, id, round).lines.map(it => it.line.slip)

  // A trainee may have hundreds of rounds, so this reads no more than it needs.
  var found = List<Reminder>()
  for (other_id, _, other_round) in access.own_hand_ins(db, user) {
    if found.size >= most_shown { break }
    if other_id == id { continue }
    found += missed_in(db, user, other_id, other_round).filter(it => not is_among(it.slip, slips))
  }

  found.truncate(most_shown)
  found
}

// A duplicate has its original's slips, so a reminder could be the answer to one of its lines. This
// isn't given the ledger, or the lack of a reminder could say that the line is planted.
fn is_among(slip: Movement, slips: [Movement]) -> Bool { slips.any(it => read_alike(it, slip)) }

// The errors that they missed in a round that they've handed in, from the top of its ledger.
fn missed_in(db: State, user: User, id: Str, round: Int) -> List<Reminder> {
  handed_in = access.own_handed_in(db, user, id, round)
  title = access.published(db, id).details.title
  var missed = List<Reminder>()
  for i, marked in handed_in.work.lines {
    if not marking.verdict(marked.line, marked.mark).is_miss { continue }
    missed.push(Reminder {
      id,
      round,
      number: i + 1,
      title,
      slip: marked.line.slip,
      written: marked.line.written,
      lesson: handed_in.lessons[i],
    })
  }

  missed
}
