// Chooses which lines of a new copy get their wrong version.
import random

// For each line of a copy, whether it's planted.
pub type Planting = List<Bool>

// Returns a planting of `errors` lines that no earlier copy has, or none if they've all been used.
// The lines that have been planted least are tried first, so that every mistake gets a fair trial.
pub fn choose(lines: Size, errors: Size, earlier: [Planting], seed: u64) -> Planting? {
  claim if result is some(planting) {
    planting.size == lines and planting.count(it => it) == errors and not earlier.has(planting)
  }

  if errors > lines { return none }
  order = least_used_first(lines, earlier, seed)
  var picks = List.filled_by(errors, i => Int(i))
  loop {
    planting = plant(order, picks)
    if not earlier.has(planting) { return planting }
    if not advance(edit picks, lines) { return none }
  }
}

// Plants the lines that are at these places in `order`.
fn plant(order: [Int], picks: [Int]) -> Planting {
  proved require has_no_repeats(order) and is_rising(picks, order.size)
  claim result.size == order.size and result.count(it => it) == picks.size

  var planting = List.filled(order.size, false)
  for done, pick in picks {
    invariant every later in done..picks.size { planting.get(order[picks[later]]) != true }

    planting[order[pick]] = true
  }

  planting
}

spec fn has_no_repeats(numbers: [Int]) -> Bool {
  every j in 0..numbers.size {
    every i in 0..j { numbers[i] != numbers[j] }
  }
}

spec fn is_rising(picks: [Int], limit: Int) -> Bool {
  every j in 0..picks.size {
    0 <= picks[j] < limit and every i in 0..j { picks[i] < picks[j] }
  }
}

// The lines' positions, with ties in a random order.
fn least_used_first(lines: Size, earlier: [Planting], seed: u64) -> List<Int> {
  claim result.size == lines and has_no_repeats(result)

  times_planted = List.filled_by(lines, line => earlier.count(planting => planting[line]))
  var order = List.filled_by(lines, line => Int(line)), rng = random.new(seed)
  rng.shuffle(edit order)
  order.sort_by(line => times_planted[line])
  order
}

// Moves to the next rising list of numbers below `limit`, as from 0 1 4 to 0 2 3 if that's 5.
// Returns false after the last.
fn advance(edit picks: List<Int>, limit: Int) -> Bool {
  proved require is_rising(picks, limit)
  claim picks.size == old picks.size and is_rising(picks, limit)

  for i in reverse 0..picks.size {
    if picks[i] < limit - (picks.size - i) {
      picks[i] += 1
      for later in i + 1..picks.size { picks[later] = picks[later - 1] + 1 }
      return true
    }
  }

  false
}
