import ../share/lookalikes
import ../share/movement { Movement }
import ./fixtures { copy_with }

test "a correction that mends the error but spoils another part isn't a catch" {
  line = copy copy_with([1])[0]
  expect verdict(line, :corrected(line.slip)) is :caught
  expect verdict(line, :corrected(Movement { ..line.slip, party: "STILL  HOUSE" })) is :caught
  expect verdict(line, :corrected(Movement { ..line.slip, day: 3 })) is :miscorrected
}

test "a correction that only comes to the same alcohol isn't a catch" {
  line = copy copy_with([1])[0]
  expect verdict(line, :corrected(Movement { ..line.slip, litres: 1500, strength: 50 }))
    is :miscorrected
}

test "the right correction on the wrong line is a miss and a false alarm" {
  lines = copy_with([1])
  marked = [
    MarkedLine { line: lines[0], mark: :ticked },
    MarkedLine { line: lines[1], mark: :corrected(lines[0].slip) },
  ]
  expect score(marked) == Score { caught: 0, missed: 1, false_alarms: 1 }
}

test "flagging every line catches nothing" {
  marked = copy_with([2]).map(line => MarkedLine { line, mark: :flagged })
  expect score(marked) == Score { caught: 0, missed: 1, false_alarms: 3 }
}

test "a wrong cask mark is caught only by the slip's own" {
  slip = copy copy_with([])[2].slip
  line = Line { slip, written: Movement { ..slip, lot: "C-61" } }
  expect verdict(line, :corrected(Movement { ..slip, lot: "c – 16" })) is :caught
  expect verdict(line, :corrected(Movement { ..slip, lot: each("C-l6", "C-016", "C-1", "C16") }))
    is :miscorrected
}

test "a correction that reads as its slip is a catch, whichever of them has the rare character" {
  plain = copy copy_with([])[0].slip
  for (usual, rare) in lookalikes.alike_names() {
    for (on_slip, typed) in [(usual, rare), (rare, usual)] {
      line = Line { slip: Movement { ..plain, party: on_slip, lot: on_slip }, written: plain }
      expect verdict(line, :corrected(Movement { ..plain, party: typed, lot: typed })) is :caught
    }
  }
}
