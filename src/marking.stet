// Judges a copy that has been handed in.
import ../share/lookalikes { letters, same_to_a_reader }
import ../share/marks { Mark, Score, Verdict }
import ./work { Line, MarkedLine }

pub fn verdict(line: Line, mark: Mark) -> Verdict {
  claim (result is :caught)
    == (line.is_planted()
      and mark is :corrected(typed)
      and same_to_a_reader(typed, line.slip)
      and not typed.same_for_planting(line.written))
  claim result.is_miss == (line.is_planted() and result is not :caught)
  claim (result is :overlooked) == (line.is_planted() and mark is :unchecked | :ticked)
  claim (result is :false_alarm) == (not line.is_planted() and mark is not :unchecked | :ticked)

  // Every planted error can be caught, by copying out its slip.
  claim if line.is_planted() and mark == :corrected(line.slip) { result is :caught }

  // Nobody scores by flagging lines and leaving them as they were, or with a correction that
  // would leave the stock wrong.
  claim if mark == :corrected(line.written) { result is not :caught }
  claim if result is :caught and mark is :corrected(typed) {
    typed.direction == line.slip.direction and typed.alcohol() == line.slip.alcohol()
  }

  // Nor by naming another cask or another firm.
  claim if result is :caught and mark is :corrected(typed) {
    letters(typed.lot) == letters(line.slip.lot)
      and letters(typed.party) == letters(line.slip.party)
  }

  // No line that differs from its slip is passed as sound, or called a false alarm.
  claim if line.written.same_for_planting(line.slip) returns agrees {
    (result is :sound | :false_alarm) == agrees
  }

  // Nobody is blamed for leaving alone a line that matches its slip.
  claim if line.written == line.slip and mark is :unchecked | :ticked { result is :sound }

  // A correction need only read as its slip. But in an older copy a planted line may do that before
  // it's touched, so the correction also has to change it, by the comparison that planted it.
  is_put_right = mark is :corrected(correction)
    and same_to_a_reader(correction, line.slip)
    and not correction.same_for_planting(line.written)
  judge(is_planted: line.is_planted(), is_flagged: mark.is_flag(), is_put_right: is_put_right)
}

table judge(is_planted: Bool, is_flagged: Bool, is_put_right: Bool) -> Verdict {
  true  | true  | true  => :caught
  true  | true  | false => :miscorrected
  true  | false | _     => :overlooked
  false | true  | _     => :false_alarm
  false | false | _     => :sound
}

pub fn score(lines: [MarkedLine]) -> Score {
  claim result.caught == lines.count(it => verdict(it.line, it.mark) is :caught)
  claim result.false_alarms == lines.count(it => verdict(it.line, it.mark) is :false_alarm)

  // Every planted error is either caught or missed.
  claim result.caught + result.missed == lines.count(it => it.line.is_planted())

  var total = Score { caught: 0, missed: 0, false_alarms: 0 }
  for done, marked in lines {
    invariant total.caught + total.missed == lines[..done].count(it => it.line.is_planted())

    match verdict(marked.line, marked.mark) {
      :caught => total.caught += 1
      :overlooked | :miscorrected => total.missed += 1
      :false_alarm => total.false_alarms += 1
      :sound => {}
    }
  }

  total
}
