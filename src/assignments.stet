// The exercises that a trainee can start, or has.
import server/backend { User }
import ../share/marks { Score }
import ./access
import ./marking
import ./rounds
import ./sheet { Cover }
import ./state { Exercise, State }
import ./work { Work }

pub data Checked { done: Int, total: Int }
pub type Progress = not_started | checking(Checked) | handed_in(Score)

pub fn progress_of(work: Work) -> Progress {
  claim (result is :handed_in(_)) == (work.handed_in is not none)
  claim if result is :handed_in(score) { score == marking.score(work.lines) }

  if work.handed_in is not none { return :handed_in(marking.score(work.lines)) }
  :checking(Checked {
    done: work.lines.count(it => it.mark is not :unchecked),
    total: work.lines.size,
  })
}

// Whether Go again is offered, or else what's said in its place.
pub type NextRound = unavailable | offered | met_nearly_all | closed

fn next_round(user: User, exercise: Exercise, round: Int, latest: Work) -> NextRound {
  if latest.handed_in is none or not access.is_trainee(user) { return :unavailable }

  // This comes before `closed`, since reopening the exercise wouldn't help.
  errors = exercise.details.errors_per_copy
  if rounds.has_met_nearly_all(latest.lines.size, errors, round) { return :met_nearly_all }
  if exercise.status is :open { :offered } else { :closed }
}

// `round` is their latest, and `progress` is that round's.
pub data Assignment {
  key id: Text,
  cover: Cover,
  round: Int,
  progress: Progress,
  next_round: NextRound,
}

export query mine(user: User, db: State) -> List<Assignment> {
  claim succeeds and result.map(it => it.id) == access.exercises_for(db, user).map(it => it.0)
  claim if succeeds {
    every listed in result {
      listed.round == access.latest_round(db, user, listed.id)
        and listed.progress
          == if access.saved_work(db, listed.id, user.id, listed.round) is some(own) {
            progress_of(own)
          } else {
            :not_started
          }
    }
  }

  access.exercises_for(db, user).map(((id, exercise)) => {
    round = access.latest_round(db, user, id)
    latest = access.find_own_work(db, user, id, round)
    Assignment {
      id,
      cover: Cover(exercise.details),
      round,
      progress: if latest is some(own) { progress_of(own) } else { :not_started },
      next_round: if latest is some(own) {
        next_round(user, exercise, round, own)
      } else {
        :unavailable
      },
    }
  })
}
