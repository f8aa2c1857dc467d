import ./movement { filling }

fn with_litres(litres: Bulk) -> Movement { Movement { ..filling(), litres } }

test "a wrong quantity is told apart by how it went wrong" {
  expect classify(filling(), with_litres(each(1520, 2150))) == :swapped_digits
  expect classify(filling(), with_litres(each(12.5, 125, 12500))) == :slipped_decimal
  expect classify(filling(), with_litres(each(1280, 1250.01))) == :wrong_quantity
  expect classify(filling(), filling()) is none
}

test "a point that slips by any number of places is a slipped decimal" {
  expect classify(with_litres(0.7), with_litres(each(700, 7000))) == :slipped_decimal
  expect classify(with_litres(1_000_000), with_litres(0.01)) == :slipped_decimal
  expect classify(with_litres(0.7), with_litres(7001)) == :wrong_quantity
  expect classify(with_litres(450), with_litres(540)) == :swapped_digits
}

test "a name is one kind of mistake, and two faults are another" {
  expect classify(filling(), Movement { ..filling(), party: "Baird's Bond" }) == :wrong_party
  expect classify(filling(), Movement { ..with_litres(1520), day: 3 }) == :several
}

test "the suggestions are ones that a clerk might make" {
  expect suggest(filling(), :swapped_digits) == with_litres(1205)
  expect suggest(filling(), :slipped_decimal) == with_litres(125)
  expect suggest(filling(), :wrong_lot)?.lot == "C-110"
  expect suggest(with_litres(each(5, 50, 777)), :swapped_digits) is none
}

test "a suggestion is the mistake that was asked for" (slip: Movement, mistake: Mistake) {
  if suggest(slip, mistake) is some(wrong) { expect classify(slip, wrong) == mistake }
}
