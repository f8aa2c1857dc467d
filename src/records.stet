// What one trainee has handed in, over all exercises and rounds.
import server/backend { Staff, User }
import ../share/marks { Score }
import ../share/mistakes { Mistake }
import ./access
import ./account
import ./marking
import ./reports { Overview }
import ./state { State }
import ./tallies
import ./work { FinishedRound }

// `id` is the exercise's.
pub data RecordedRound { id: Text, title: Text, round: Int, handed_in: Moment, score: Score }

// The latest hand-in is first.
pub data Record { overview: Overview, weak: List<Mistake>, rounds: List<RecordedRound> }

fn record_of(db: State, finished: [FinishedRound]) -> Record {
  proved require every it in finished { it.work.handed_in is not none }

  spec works = finished.map(it => it.work)
  claim result.overview == Overview(works)
  claim result.weak == tallies.weak_kinds(finished.flat_map(it => it.work.lines))
  claim result.rounds.size == finished.size
  claim every i, listed in result.rounds {
    (listed.id, listed.round) == (finished[i].id, finished[i].round)
      and finished[i].work.handed_in == listed.handed_in
      and listed.score == marking.score(finished[i].work.lines)
  }

  Record {
    overview: Overview(finished.map(it => it.work)),
    weak: tallies.weak_kinds(finished.flat_map(it => it.work.lines)),
    rounds: finished.map(it => RecordedRound {
      id: it.id,
      title: db.exercises.get(it.id)?.details.title else panic("an exercise that has copies stays"),
      round: it.round,
      handed_in: it.work.handed_in else panic("it's finished"),
      score: marking.score(it.work.lines),
    }),
  }
}

export query mine(user: User, db: State) -> Record {
  claim succeeds and result == record_of(db, access.own_finished_rounds(db, user))

  record_of(db, access.own_finished_rounds(db, user))
}

pub data NamedRecord { name: Text, record: Record }

export query of_trainee(senior: Staff, db: State, trainee_id: Text) -> NamedRecord {
  claim succeeds == db.names.has(trainee_id)
  claim if succeeds {
    result.record == record_of(db, access.trainee_finished_rounds(db, senior, trainee_id))
  }

  record = record_of(db, access.trainee_finished_rounds(db, senior, trainee_id))
  NamedRecord { name: account.name_of(db, trainee_id), record }
}
