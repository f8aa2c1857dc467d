// A copy as it's sent to the page.
import ../share/exercise { Details, Litres, Period }
import ../share/ledger
import ../share/marks { Mark }
import ../share/movement { Movement }
import ./work { Work }

// What a trainee may know of an exercise. `error_count` is none if the senior clerk keeps it back.
pub data Cover { title: Text, period: Period, briefing: Text, error_count: Int? }

pub fn Cover.new(details: Details) -> Cover {
  claim result.error_count
    == if details.tells_error_count { some(details.errors_per_copy) } else { none }

  Details { title, period, briefing, errors_per_copy, tells_error_count, .. } = details
  Cover {
    title,
    period,
    briefing,
    error_count: if tells_error_count { errors_per_copy } else { none },
  }
}

pub data SheetLine {
  key number: Int,
  slip: Movement,
  written: Movement,
  balance: Litres,
  mark: Mark,
}

pub data Sheet { cover: Cover, opening_balance: Litres, lines: List<SheetLine>, handed_in: Moment? }

pub fn Sheet.new(details: Details, work: Work) -> Sheet {
  claim result.opening_balance == details.opening_balance and result.lines.size == work.lines.size
  claim every i, line in result.lines {
    line.written == work.lines[i].line.written and line.slip == work.lines[i].line.slip
  }

  claim every i, line in result.lines { line.number == i + 1 and line.mark == work.lines[i].mark }
  claim result.cover == Cover(details) and result.handed_in == work.handed_in

  // Each balance follows from the one above it and from what's written on its own line.
  claim every i, line in result.lines {
    ledger.follows(
      if i == 0 { result.opening_balance } else { result.lines[i - 1].balance },
      line.written,
      line.balance,
    )
  }

  Work { lines, handed_in } = work
  balances = ledger.balances(details.opening_balance, lines.map(it => it.line.written))
  Sheet {
    cover: Cover(details),
    opening_balance: details.opening_balance,
    lines: List.filled_by(lines.size, i => SheetLine {
      number: i + 1,
      slip: lines[i].line.slip,
      written: lines[i].line.written,
      balance: balances[i],
      mark: lines[i].mark,
    }),
    handed_in,
  }
}
