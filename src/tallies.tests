import ./fixtures { copy_with }

// Copies of one planted line, of which the first `missed` were overlooked and the rest caught.
fn outcomes(number: Int, planted: Size, missed: Int) -> List<MarkedLine> {
  line = copy copy_with([number])[number - 1]
  List.filled_by(planted, i => MarkedLine {
    line,
    mark: if i < missed { :ticked } else { :corrected(line.slip) },
  })
}

test "mistakes are ranked by the share that was missed, and then by the number" {
  lines = outcomes(1, 9, 3) + outcomes(2, 2, 1) + outcomes(3, 1, 1) + outcomes(4, 4, 2)
  ranked = by_mistake(lines).map(tally => tally.mistake)
  expect ranked == [:slipped_decimal, :wrong_strength, :wrong_column, :swapped_digits]
}

test "sound lines aren't counted, and a bare flag is told apart from an oversight" {
  lines = copy_with([2]).map(line => MarkedLine { line, mark: :flagged }) + outcomes(2, 3, 2)
  expect by_mistake(lines)
    == [Tally { mistake: :wrong_column, planted: 4, overlooked: 2, miscorrected: 1 }]
  expect by_mistake([]).is_empty()
}

test "the tallies add up to the score" (lines: List<MarkedLine>) {
  (tallies, score) = (by_mistake(lines), marking.score(lines))
  expect tallies.sum(tally => tally.planted) == score.planted()
  expect tallies.sum(tally => tally.overlooked + tally.miscorrected) == score.missed
}

test "a kind is weak from half missed upwards, and never if it wasn't planted" {
  lines = outcomes(1, 5, 2) + outcomes(2, 2, 1) + outcomes(3, 1, 1)
  expect weak_kinds(lines) == [:slipped_decimal, :wrong_column]
  expect weak_kinds(copy_with([]).map(line => MarkedLine { line, mark: :flagged })).is_empty()
}
