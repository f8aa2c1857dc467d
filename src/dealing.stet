// Makes a new copy, and chooses which of its lines get their wrong version.
import random
import ../share/entry { KeyedEntry }
import ./tallies
import ./work { FinishedRound, Line }

// For each line of a copy, whether it's planted.
pub type Planting = List<Bool>

// A copy of the same exercise. `is_own` says that it's an earlier round of the same trainee's.
pub data EarlierCopy { planting: Planting, round: Int, is_own: Bool }

// Returns a copy that has `errors` wrong versions, or none if no different one is left for this
// trainee. It's aimed at the kinds of mistake that are weak in the rounds of `aim_from`.
pub fn new_copy(
  answers: [KeyedEntry],
  errors: Size,
  round: Int,
  earlier: [EarlierCopy],
  aim_from: [FinishedRound],
  seed: u64,
) -> List<Line>? {
  claim if result is some(lines) {
    lines.size == answers.size
      and lines.count(line => line.is_planted()) == errors
      and every i, line in lines {
        entry = answers[i].entry
        line.slip == entry.slip
          and line.written == if line.is_planted() { entry.wrong() } else { entry.slip }
      }
  }

  // It's unlike every earlier copy, and shares no error with the trainee's own.
  claim if result is some(lines) {
    every other in earlier { other.planting != lines.map(line => line.is_planted()) }
  }

  claim if result is some(lines) {
    every i, line in lines { not line.is_planted() or is_unmet(earlier, i) }
  }

  weak = tallies.weak_kinds(aim_from.flat_map(it => it.work.lines))
  is_weak = answers.map(it => weak.has(it.entry.mistake()))
  planting = try choose(is_weak, errors, round, earlier, seed)
  dealt = List.filled_by(answers.size, i => Line.of(answers[i].entry, planting[i]))
  prove dealt.map(line => line.is_planted()) == planting
  prove dealt.count(line => line.is_planted()) == planting.count(it => it)
  dealt
}

// Returns a planting of `errors` lines that no earlier copy has, and none of which the trainee has
// met, or none if those have all been used. `is_weak` says for each line whether to aim for it.
// The planting has as many of those as it can, and then the lines that have been planted least, so
// that every mistake gets a fair trial.
pub fn choose(
  is_weak: [Bool],
  errors: Size,
  round: Int,
  earlier: [EarlierCopy],
  seed: u64,
) -> Planting? {
  claim if result is some(planting) {
    planting.size == is_weak.size
      and planting.count(it => it) == errors
      and (every other in earlier { other.planting != planting })
      and every line, is_planted in planting { not is_planted or is_unmet(earlier, line) }
  }

  // Aimed rounds mustn't sway which errors the first rounds try, since the reports count those.
  counted = earlier.filter(other => round > 1 or other.round == 1)
  times_planted = List.filled_by(is_weak.size, line => counted.count(other => other.planting[line]))
  order = best_first(is_weak, times_planted, earlier, seed)
  if errors > order.size { return none }

  // A set of picks is never better than the one that it follows, so the best that's left is always
  // in `untried`. Each one that's passed over is an earlier copy's, which bounds the search.
  best = List.filled_by(errors, i => Int(i))
  var untried = Heap<(Cost, List<Int>)>()
  untried.push((cost(order, best, is_weak, times_planted), best), (a, b) => a < b)
  while untried.pop((a, b) => a < b) is some((_, picks)) {
    invariant every it in untried.items() { it.1.size == errors and is_rising(it.1, order.size) }

    planting = plant(is_weak.size, order, picks)
    if not earlier.any(other => other.planting == planting) { return planting }
    for next in followers(picks, order.size) {
      untried.push((cost(order, next, is_weak, times_planted), next), (a, b) => a < b)
    }
  }

  none
}

spec fn is_unmet(earlier: [EarlierCopy], line: Int) -> Bool {
  every other in earlier { not other.is_own or other.planting.get(line) != true }
}

fn has_met(earlier: [EarlierCopy], line: Int) -> Bool {
  claim result == not is_unmet(earlier, line)

  earlier.any(other => other.is_own and other.planting[line])
}

// How many of a copy's errors aren't of a weak kind, and how often each of its errors has been
// planted, from the rarest up. Less is better.
type Cost = (Int, List<Int>)

fn cost(order: [Int], picks: [Int], is_weak: [Bool], times_planted: [Int]) -> Cost {
  lines = picks.map(pick => order[pick])
  (lines.count(line => not is_weak[line]), lines.map(line => times_planted[line]).sorted())
}

// Plants the lines that are at these places in `order`.
fn plant(lines: Size, order: [Int], picks: [Int]) -> Planting {
  proved require has_no_repeats(order) and is_rising(picks, order.size)
  claim result.size == lines and result.count(it => it) == picks.size
  claim every line, is_planted in result { not is_planted or order.has(line) }

  var planting = List.filled(lines, false)
  for done, pick in picks {
    invariant every later in done..picks.size { planting.get(order[picks[later]]) != true }

    planting[order[pick]] = true
  }

  planting
}

spec fn has_no_repeats(numbers: [Int]) -> Bool {
  every j in 0..numbers.size {
    every i in 0..j { numbers[i] != numbers[j] }
  }
}

spec fn is_rising(picks: [Int], limit: Int) -> Bool {
  every j in 0..picks.size {
    0 <= picks[j] < limit and every i in 0..j { picks[i] < picks[j] }
  }
}

// The positions of the lines that the trainee hasn't met, with ties in a random order.
fn best_first(
  is_weak: [Bool],
  times_planted: [Int],
  earlier: [EarlierCopy],
  seed: u64,
) -> List<Int> {
  claim has_no_repeats(result) and every line in result { is_unmet(earlier, line) }

  var order = List<Int>(), rng = random.new(seed)
  for line in 0..is_weak.size {
    invariant is_rising(order, line) and every unmet in order { is_unmet(earlier, unmet) }

    if not has_met(earlier, line) { order.push(line) }
  }

  rng.shuffle(edit order)
  prove has_no_repeats(order)
  order.sort_by(line => (not is_weak[line], times_planted[line]))
  order
}

// The rising lists of numbers below `limit` that follow this one, as 0 2 3 and 0 1 4 follow 0 1 3.
// No pick moves once one before it has, so starting from 0 1 2 reaches each list just once.
fn followers(picks: [Int], limit: Int) -> List<List<Int>> {
  proved require is_rising(picks, limit)
  claim every next in result { next.size == picks.size and is_rising(next, limit) }

  var found = List<List<Int>>()
  for i, pick in picks {
    if pick + 1 < (picks.get(i + 1) else limit) {
      var next: List<Int> = picks
      next[i] += 1
      found.push(next)
    }

    if pick > i { break }
  }

  found
}
