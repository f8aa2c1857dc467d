// The exercises that a trainee can start, or has.
import server/backend { User }
import ../share/marks { Score }
import ./access
import ./marking
import ./sheet { Cover }
import ./state { State }
import ./work { Work }

pub data Checked { done: Int, total: Int }
pub type Progress = not_started | checking(Checked) | handed_in(Score)

pub fn progress_of(work: Work) -> Progress {
  claim (result is :handed_in(_)) == (work.handed_in is not none)
  claim if result is :handed_in(score) { score == marking.score(work.lines) }

  if work.handed_in is not none { return :handed_in(marking.score(work.lines)) }
  :checking(Checked {
    done: work.lines.count(it => it.mark is not :unchecked),
    total: work.lines.size,
  })
}

pub data Assignment { key id: Text, cover: Cover, progress: Progress }

export query mine(user: User, db: State) -> List<Assignment> {
  claim succeeds and result.map(it => it.id) == access.exercises_for(db, user).map(it => it.0)
  claim if succeeds {
    every listed in result {
      listed.progress
        == if access.saved_work(db, listed.id, user.id, 1) is some(own) {
          progress_of(own)
        } else {
          :not_started
        }
    }
  }

  access.exercises_for(db, user).map(((id, exercise)) => Assignment {
    id,
    cover: Cover(exercise.details),
    progress: if access.find_own_work(db, user, id, 1) is some(own) {
      progress_of(own)
    } else {
      :not_started
    },
  })
}
