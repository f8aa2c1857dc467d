// How a copy turned out, once it has been handed in.
import server/backend { User }
import ../share/exercise { Details, Litres, Round }
import ../share/ledger
import ../share/marks { Score, Verdict }
import ./access
import ./marking
import ./sheet { Sheet }
import ./state { State }
import ./work { Work, WorkWithLessons }

pub data Finding { key number: Int, verdict: Verdict, lesson: Text }

// There's a finding for each line. `true_closing` is the balance that the slips come to.
pub data Review { sheet: Sheet, findings: List<Finding>, score: Score, true_closing: Litres }

pub fn Review.new(details: Details, handed_in: WorkWithLessons) -> Review {
  claim result.is_of(details, handed_in.work)
  claim every i, finding in result.findings { finding.lesson == handed_in.lessons[i] }

  // The totals never contradict the findings that are listed under them.
  claim result.score.caught == result.findings.count(it => it.verdict is :caught)
  claim result.score.missed
    == result.findings.count(it => it.verdict is :overlooked | :miscorrected)
  claim result.score.false_alarms == result.findings.count(it => it.verdict is :false_alarm)

  WorkWithLessons { work, lessons } = handed_in
  Review {
    sheet: Sheet(details, work),
    findings: List.filled_by(work.lines.size, i => Finding {
      number: i + 1,
      verdict: marking.verdict(work.lines[i].line, work.lines[i].mark),
      lesson: lessons[i],
    }),
    score: marking.score(work.lines),
    true_closing: ledger.closing_balance(
      details.opening_balance,
      work.lines.map(it => it.line.slip),
    ),
  }
}

pub spec fn Review.is_of(self, details: Details, work: Work) -> Bool {
  @sheet == Sheet(details, work)
    and @score == marking.score(work.lines)
    and @true_closing.units
      == ledger.stock_after(details.opening_balance, work.lines.map(it => it.line.slip))
    and @findings.size == work.lines.size
    and every i, finding in @findings {
      finding.number == i + 1
        and finding.verdict == marking.verdict(work.lines[i].line, work.lines[i].mark)
    }
}

export query mine(user: User, db: State, id: Text, round: Round = 1) -> Review {
  claim succeeds
    == (db.is_published(id) and access.saved_work(db, id, user.id, round)?.handed_in is not none)
  claim if succeeds {
    db.exercises.row(id) is some(saved)
      and access.saved_work(db, id, user.id, round) is some(own)
      and result.is_of(saved.details, own)
  }

  Review(access.published(db, id).details, access.own_work_with_lessons(db, user, id, round))
}
