// Which lines are chosen for a new copy. Starting one is in desk.tests, and going again is in
// rounds.tests.
import ../share/readiness

fn first_round(lines: Size, errors: Size, dealt: [Planting], seed: u64) -> Planting? {
  earlier = dealt.map(planting => EarlierCopy { planting, round: 1, is_own: false })
  choose(List.filled(lines, false), errors, 1, earlier, seed)
}

fn deal_all(lines: Size, errors: Size, seed: u64) -> List<Planting> {
  var dealt = List<Planting>()
  while first_round(lines, errors, dealt, seed +% u64(dealt.size)) is some(planting) {
    dealt.push(planting)
  }

  dealt
}

test "every different copy is dealt before a trainee is turned away" (seed: u64) {
  for (lines, errors, expected) in [(2, 1, 2), (4, 2, 6), (6, 3, 20), (5, 4, 5), (2, 3, 0)] {
    dealt = deal_all(lines, errors, seed)
    expect dealt.size == expected and Set.of(dealt).size == expected
  }
}

test "as many copies can be dealt as the senior clerk is told" {
  (lines, errors) = (each(2..=8), each(1..=8))
  expect deal_all(lines, errors, 7).size == readiness.different_copies(lines, errors)
}

test "no error is planted twice until each has been planted once" (seed: u64) {
  first_three = deal_all(6, 2, seed)[..3]
  for line in 0..6 { expect first_three.count(planting => planting[line]) == 1 }
}

test "the first copy can have any set of errors" {
  var seen = Set<Planting>()
  for seed in 0..200 { seen.add(first_round(5, 2, [], u64(seed)) else []) }
  expect seen.size == 10
}

// ## Later rounds

fn planted(lines: Size, positions: [Int]) -> Planting {
  List.filled_by(lines, line => positions.has(line))
}

fn others(round: Int, planting: Planting) -> EarlierCopy {
  EarlierCopy { planting, round, is_own: false }
}

test "a first round goes by first rounds alone, and a later one by every copy" (seed: u64) {
  // First rounds have had lines 0 and 1 once. Later ones have had 2 and 3 twice, and 4 four times.
  earlier = [
    others(1, planted(5, [0, 1])),
    others(2, planted(5, [2, 3, 4])),
    others(2, planted(5, [2, 4])),
    others(3, planted(5, [3, 4])),
    others(3, planted(5, [4])),
  ]
  unaimed = List.filled(5, false)
  expect choose(unaimed, 2, 1, earlier, seed) == planted(5, [2, 3])
  expect choose(unaimed, 1, 2, earlier, seed) is some(later) and (later[0] or later[1])
}

test "a round settles for fewer weak errors only when the others are taken" (seed: u64) {
  is_weak = planted(6, [4, 5])
  var earlier = List<EarlierCopy>(), weak_errors = List<Int>()
  while choose(is_weak, 2, 2, earlier, seed) is some(planting) {
    weak_errors.push(planting[4..].count(it => it))
    earlier.push(others(2, planting))
  }

  expect weak_errors == [2, 1, 1, 1, 1, 1, 1, 1, 1, 0, 0, 0, 0, 0, 0]
}

// The model tries every copy that there could be, and goes by the rules in NOTES.md.
fn allowed_copies(lines: Size, errors: Size, earlier: [EarlierCopy]) -> List<List<Int>> {
  var found = List<List<Int>>()
  for bits in 0..1 << lines {
    picked = List.filled_by(lines, line => Int(line)).filter(line => ((bits >> line) & 1) == 1)
    is_different = earlier.all(other => other.planting != planted(lines, picked))
    is_new = earlier.all(other => not other.is_own or picked.all(line => not other.planting[line]))
    if picked.size == errors and is_different and is_new { found.push(picked) }
  }

  found
}

test "whoever goes next gets a copy that no other beats, or none if there's none" (seed: u64) {
  var rng = random.new(seed), dealt = List<(Int, Int, Planting)>()
  lines: Size = 2 + rng.below(7)
  errors: Size = 1 + rng.below(3)
  for _ in 0..40 {
    trainee = rng.below(12)
    earlier = dealt.map(((whose, round, planting)) => EarlierCopy {
      planting,
      round,
      is_own: whose == trainee,
    })

    round = earlier.count(other => other.is_own) + 1
    is_weak = List.filled_by(lines, _ => round > 1 and rng.below(3) == 0)
    allowed = allowed_copies(lines, errors, earlier)
    chosen = choose(is_weak, errors, round, earlier, seed +% u64(dealt.size))
    expect (chosen is none) == allowed.is_empty()
    planting = chosen else continue

    picked = allowed.first_where(it => planted(lines, it) == planting) else panic("not allowed")
    times = List.filled_by(lines, line => {
      earlier.count(other => other.planting[line] and (other.round == 1 or round != 1))
    })

    for rival in allowed {
      lead = picked.count(line => is_weak[line]) - rival.count(line => is_weak[line])
      expect lead >= 0
      if lead == 0 {
        expect picked.map(line => times[line]).sorted() <= rival.map(line => times[line]).sorted()
      }
    }

    dealt.push((trainee, round, planting))
  }
}
