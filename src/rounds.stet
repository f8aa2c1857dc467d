// When a trainee can be dealt a round, and what they're told if they can't.
import calls { CallError }
import ../share/exercise { Round }
import ../share/going_again { closed_to_later_rounds, met_nearly_all }
import ./state { Exercise, State }

const closed_to_newcomers = "This exercise has been closed to new trainees."

const all_taken =
  "Every different copy of this exercise has been taken. Ask a senior clerk to duplicate it."

const none_left_for_them =
  "Every different copy that you could be dealt has been taken, so you can't go again."

// With no more errors left than a copy plants, they could be found by elimination. Each round has
// the same number and none is met twice, so there's no need to read the copies.
pub fn has_met_nearly_all(entries: Int, errors_per_copy: Int, rounds_dealt: Int) -> Bool {
  entries - rounds_dealt * errors_per_copy <= errors_per_copy
}

// `round` is one that the trainee hasn't been dealt, of a published exercise.
pub fn check_can_start(db: State, id: Str, exercise: Exercise, trainee_id: Str, round: Round) {
  if exercise.status is :closed {
    fail calls.invalid(if round == 1 { closed_to_newcomers } else { closed_to_later_rounds })
  }

  if round > 1 and not db.hand_ins.has((id, trainee_id, round - 1)) {
    fail calls.invalid("Hand in round {round - 1} before you go again.")
  }

  if has_met_nearly_all(db.entries.count_under(id), exercise.details.errors_per_copy, round - 1) {
    fail calls.invalid(met_nearly_all)
  }
}

pub fn no_different_copy(round: Round) -> CallError {
  calls.invalid(if round == 1 { all_taken } else { none_left_for_them })
}
