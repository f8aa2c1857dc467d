// A trainee's copy of an exercise.
import ../share/entry { Entry }
import ../share/marks { Mark }
import ../share/movement { Movement }

// `written` is what this copy's ledger says. A line holds just what a trainee would have on paper,
// and nothing in it says that it was planted.
pub data Line { slip: Movement, written: Movement }

pub fn Line.of(entry: Entry, is_planted: Bool) -> Line {
  claim result.slip == entry.slip and result.is_planted() == is_planted
  claim result.written == if is_planted { entry.changes.applied_to(entry.slip) } else { entry.slip }

  Line { slip: entry.slip, written: if is_planted { entry.wrong() } else { entry.slip } }
}

pub fn Line.is_planted(self) -> Bool {
  claim if @written.same_for_planting(@slip) returns agrees { result == not agrees }

  // Most lines are exact copies, which is much quicker to see, and a deal reads every round's.
  @written != @slip and not @written.same_for_planting(@slip)
}

pub data MarkedLine { line: Line, mark: Mark }

// A copy, and all that its trainee has done with it.
pub data Work { lines: List<MarkedLine>, handed_in: Moment? }

// A round that has been handed in. `id` is the exercise's.
pub data FinishedRound { id: Text, round: Int, work: Work }

// `lessons` has the senior clerk's note for each planted line, and "" for each of the others.
pub data WorkWithLessons { work: Work, lessons: List<Text> }
