// Whether a draft is fit to publish.
import ./exercise { Details }
import ./ledger
import ./movement { Movement }

// Returns what has to be put right first, if anything.
pub fn obstacle(details: Details, slips: [Movement]) -> Text? {
  claim (result is none)
    == (slips.size > details.errors_per_copy and every done in 1..=slips.size {
      ledger.stock_after(details.opening_balance, slips[..done]) >= 0
    })

  // If every line were planted, every copy would be the same.
  if slips.size <= details.errors_per_copy {
    return "It needs at least {details.errors_per_copy + 1} entries, so that each copy has some sound lines."
  }

  line = try ledger.balances(details.opening_balance, slips).find_where(balance => balance < 0)
  "Slip {line + 1} removes more spirit than the warehouse holds."
}

// No class is this large, so counting stops here.
pub const plenty = 10_000

// How many copies can be dealt that all have different errors, up to `plenty`.
pub fn different_copies(lines: Size, errors: Size) -> Int {
  if errors > lines { return 0 }
  var count = 1
  for chosen in 0..min(errors, lines - errors) {
    count = count * (lines - chosen) / (chosen + 1)
    if count >= plenty { return plenty }
  }

  count
}

expect different_copies(4, 2) == 6 and different_copies(21, 20) == 21
expect different_copies(200, 20) == plenty and different_copies(2, 3) == 0
