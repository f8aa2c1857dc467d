pub fn filling() -> Movement {
  Movement { day: 2, party: "Baird's Store", lot: "C-101", litres: 1250, strength: 60 }
}

test "pure alcohol is rounded to the nearest hundredth, and halves go up" {
  expect filling().alcohol() == 750
  expect Movement { ..filling(), litres: 1, strength: 63.5 }.alcohol() == 0.64
  expect Movement { ..filling(), litres: 1, strength: 63.4 }.alcohol() == 0.63
}

test "capitals, spaces and the shape of an apostrophe make no difference" {
  expect filling().agrees_with(Movement { ..filling(), party: " baird’s  STORE", lot: "c - 101" })
}

test "each part that differs is listed" {
  other = Movement { ..filling(), lot: "C-110", strength: 60.1 }
  expect filling().differences(other) == [:lot, :strength]
  expect not filling().agrees_with(other)
}

test "a pasted name agrees with the same name as it's typed" {
  pasted = Movement { ..filling(), party: "Baird's\u{a0}Store\u{200b}", lot: "C–101" }
  expect filling().agrees_with(pasted)
}
