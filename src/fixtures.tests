// A small exercise that the tests share, with figures that are easy to work out by hand.
import ../share/exercise { Details, ErrorCount }

pub fn march(errors_per_copy: ErrorCount = 2) -> Details {
  Details { title: "Bond 1", month: 3, year: 2026, opening_balance: 1000, errors_per_copy }
}
