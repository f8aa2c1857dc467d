// What senior clerks learn from the copies. Only first rounds that have been handed in are counted,
// since later ones are aimed at what their trainee misses.
import server/backend { Staff }
import ../share/exercise { Round }
import ../share/marks { Score }
import ./access
import ./account
import ./assignments { Progress }
import ./marking
import ./reviews { Review }
import ./state { State }
import ./tallies { Tally }
import ./work { Work }

pub data Overview { handed_in: Int, score: Score, tallies: List<Tally> }

pub fn Overview.new(handed_in: [Work]) -> Overview {
  // No report, even one that's added later, sums up a copy that's still being checked.
  proved require every work in handed_in { work.handed_in is not none }

  spec all_lines = handed_in.flat_map(work => work.lines)
  claim result.handed_in == handed_in.size
  claim result.score == marking.score(all_lines) and result.tallies == tallies.by_mistake(all_lines)

  lines = handed_in.flat_map(work => work.lines)
  Overview {
    handed_in: handed_in.size,
    score: marking.score(lines),
    tallies: tallies.by_mistake(lines),
  }
}

fn only_handed_in(copies: Map<Text, Work>) -> List<Work> {
  copies.values().filter(work => work.handed_in is not none)
}

// The copies that an exercise's report has to count.
spec fn counted(db: State, senior: Staff, id: Str) -> [Work] {
  access.first_rounds(db, senior, id).values().filter(work => work.handed_in is not none)
}

export query overall(senior: Staff, db: State) -> Overview {
  claim succeeds
    and result
      == Overview(access.all_exercises(db, senior).flat_map(((id, _)) => counted(db, senior, id)))

  exercises = access.all_exercises(db, senior)
  Overview(exercises.flat_map(((id, _)) => only_handed_in(access.first_rounds(db, senior, id))))
}

// One round of one trainee's.
pub data Trainee { id: Text, round: Int, name: Text, progress: Progress, handed_in: Moment? }

// `by_line` has a score for each entry, in the ledger's order.
pub data Report { overview: Overview, by_line: List<Score>, trainees: List<Trainee> }

export query of_exercise(senior: Staff, db: State, id: Text) -> Report {
  spec finished = counted(db, senior, id)
  claim succeeds and result.overview == Overview(finished)
  claim succeeds and result.by_line.size == (finished.first()?.lines.size else 0)
  claim succeeds and every i, score in result.by_line {
    score == marking.score(finished.map(work => work.lines[i]))
  }

  claim succeeds
    and result.trainees.map(it => (it.id, it.round)) == access.all_work(db, senior, id).keys()
  claim succeeds and every trainee in result.trainees {
    access.saved_work(db, id, trainee.id, trainee.round) is some(work)
      and trainee.progress == assignments.progress_of(work)
      and trainee.name == account.name_of(db, trainee.id)
  }

  handed_in = only_handed_in(access.first_rounds(db, senior, id))
  line_count = handed_in.first()?.lines.size else 0
  Report {
    overview: Overview(handed_in),
    by_line: List.filled_by(line_count, i => marking.score(handed_in.map(work => work.lines[i]))),
    trainees: access.all_work(db, senior, id).map((key, work) => Trainee {
      id: key.0,
      round: key.1,
      name: account.name_of(db, key.0),
      progress: assignments.progress_of(work),
      handed_in: work.handed_in,
    }),
  }
}

pub data NamedReview { name: Text, review: Review }

export query of_trainee(
  senior: Staff,
  db: State,
  id: Text,
  trainee_id: Text,
  round: Round = 1,
) -> NamedReview {
  claim succeeds
    == (db.exercises.has(id)
      and access.saved_work(db, id, trainee_id, round)?.handed_in is not none)
  claim if succeeds {
    db.exercises.row(id) is some(saved)
      and access.saved_work(db, id, trainee_id, round) is some(work)
      and result.review.is_of(saved.details, work)
      and result.name == account.name_of(db, trainee_id)
  }

  details = access.exercise(db, senior, id).details
  review = Review(details, access.trainee_work_with_lessons(db, senior, id, trainee_id, round))
  NamedReview { name: account.name_of(db, trainee_id), review }
}
