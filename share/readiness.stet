// Whether a draft is fit to publish.
import ./entry { Entry }
import ./exercise { Details }
import ./ledger
import ./lookalikes { same_to_a_reader }

// Returns what has to be put right first, if anything.
pub fn obstacle(details: Details, entries: [Entry]) -> Text? {
  spec true_slips = entries.map(entry => entry.slip)
  spec has_stock = every done in 1..=entries.size {
    ledger.stock_after(details.opening_balance, true_slips[..done]) >= 0
  }

  spec shows_errors = every entry in entries { not same_to_a_reader(entry.slip, entry.wrong()) }
  claim (result is none) == (entries.size > details.errors_per_copy and has_stock and shows_errors)

  // If every line were planted, every copy would be the same.
  if entries.size <= details.errors_per_copy {
    return "It needs at least {details.errors_per_copy + 1} entries, so that each copy has some sound lines."
  }

  // An earlier release let such an entry be saved.
  if entries.find_where(entry => same_to_a_reader(entry.slip, entry.wrong())) is some(unseen) {
    return "Slip {unseen + 1} reads the same as its wrong version."
  }

  slips = entries.map(entry => entry.slip)
  line = try ledger.balances(details.opening_balance, slips).find_where(balance => balance < 0)
  "Slip {line + 1} removes more spirit than the warehouse holds."
}

// No class is this large, so counting stops here.
pub const plenty = 10_000

// How many copies can be dealt that all have different errors, up to `plenty`.
pub fn different_copies(lines: Size, errors: Size) -> Int {
  if errors > lines { return 0 }
  var count = 1
  for chosen in 0..min(errors, lines - errors) {
    count = count * (lines - chosen) / (chosen + 1)
    if count >= plenty { return plenty }
  }

  count
}

expect different_copies(4, 2) == 6 and different_copies(21, 20) == 21
expect different_copies(200, 20) == plenty and different_copies(2, 3) == 0
