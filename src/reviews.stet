// How a copy turned out, once it has been handed in.
import server/backend { User }
import ../share/exercise { Details, Litres }
import ../share/ledger
import ../share/marks { Score, Verdict }
import ./access
import ./access { HandedIn }
import ./marking
import ./sheet { Sheet }
import ./state { State }

pub data Finding { key number: Int, verdict: Verdict, lesson: Text }

// There's a finding for each line. `true_closing` is the balance that the slips come to.
pub data Review { sheet: Sheet, findings: List<Finding>, score: Score, true_closing: Litres }

pub fn Review.new(details: Details, handed_in: HandedIn) -> Review {
  HandedIn { work, lessons } = handed_in
  Review {
    sheet: Sheet(details, work),
    findings: List.filled_by(work.lines.size, i => Finding {
      number: i + 1,
      verdict: marking.verdict(work.lines[i].line, work.lines[i].mark),
      lesson: lessons[i],
    }),
    score: marking.score(work.lines),
    true_closing: ledger.closing_balance(
      details.opening_balance,
      work.lines.map(it => it.line.slip),
    ),
  }
}

export query mine(user: User, db: State, id: Text) -> Review {
  Review(access.published(db, id).details, access.own_handed_in(db, user, id))
}
