// A ledger's running balances. They're never saved, but worked out from the lines that are shown.
import ./exercise { Litres, Stock }
import ./movement { Movement }

// Returns the balance after each line, in litres of pure alcohol.
pub fn balances(opening: Stock, lines: [Movement]) -> List<Litres> {
  claim result.size == lines.size
  claim every i, line in lines {
    follows(if i == 0 { opening } else { result[i - 1] }, line, result[i])
  }

  claim every i, balance in result { balance.units == stock_after(opening, lines[..i + 1]) }

  var running = List<Litres>(), balance: Litres = opening
  for line in lines {
    balance += if line.direction is :receipt { line.alcohol() } else { -line.alcohol() }
    running.push(balance)
  }

  running
}

pub fn closing_balance(opening: Stock, lines: [Movement]) -> Litres {
  claim result.units == stock_after(opening, lines)

  balances(opening, lines).last() else opening
}

pub spec fn follows(above: Litres, line: Movement, balance: Litres) -> Bool {
  match line.direction {
    :receipt => balance.units == above.units + line.alcohol().units
    :removal => balance.units == above.units - line.alcohol().units
  }
}

// The opening stock, plus all that came in and less all that went out, in hundredths of a litre.
pub spec fn stock_after(opening: Stock, lines: [Movement]) -> Int {
  received = lines.sum(line => if line.direction is :receipt { line.alcohol().units } else { 0 })
  removed = lines.sum(line => if line.direction is :removal { line.alcohol().units } else { 0 })
  opening.units + received - removed
}
