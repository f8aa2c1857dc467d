import ../share/readiness

fn deal_all(lines: Size, errors: Size, seed: u64) -> List<Planting> {
  var dealt = List<Planting>()
  while choose(lines, errors, dealt, seed +% u64(dealt.size)) is some(planting) {
    dealt.push(planting)
  }

  dealt
}

test "every different copy is dealt before a trainee is turned away" (seed: u64) {
  for (lines, errors, expected) in [(2, 1, 2), (4, 2, 6), (6, 3, 20), (5, 4, 5), (2, 3, 0)] {
    dealt = deal_all(lines, errors, seed)
    expect dealt.size == expected and Set.of(dealt).size == expected
  }
}

test "as many copies can be dealt as the senior clerk is told" {
  (lines, errors) = (each(2..=8), each(1..=8))
  expect deal_all(lines, errors, 7).size == readiness.different_copies(lines, errors)
}

test "no error is planted twice until each has been planted once" (seed: u64) {
  first_three = deal_all(6, 2, seed)[..3]
  for line in 0..6 { expect first_three.count(planting => planting[line]) == 1 }
}

test "the first copy can have any set of errors" {
  var seen = Set<Planting>()
  for seed in 0..200 { seen.add(choose(5, 2, [], u64(seed)) else []) }
  expect seen.size == 10
}
