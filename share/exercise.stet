// What a senior clerk says about an exercise as a whole. A form shows the message that follows each
// `where`.
import time

pub type Litres = Decimal(2)

pub type Title = Text
  where not it.is_blank() and it.char_count() <= 80, "Enter a title of up to 80 characters."

pub type Briefing = Text where it.char_count() <= 600, "Keep the briefing to 600 characters."
pub type Month = Int where 1 <= it <= 12, "Choose a month."
pub type Year = Int where 1800 <= it <= 2999, "Enter a year from 1800 to 2999."
pub type Stock = Litres where 0 <= it <= 100_000_000, "Enter from 0 to 100,000,000 litres."
pub type ErrorCount = Int where 1 <= it <= 20, "Plant from 1 to 20 errors."

pub data Details {
  title: Title,
  period: Period,
  opening_balance: Stock,  // in litres of pure alcohol
  errors_per_copy: ErrorCount = 3,
  tells_error_count: Bool = false,
  briefing: Briefing = "",
}

pub data Period { month: Month = 1, year: Year }

// Returns none if the month has no such day.
pub fn Period.date(self, day: Int) -> time.Date? { time.Date.of(@year, @month, day) }

// As in "March 2026".
pub fn Period.label(self) -> Text { "{month_name(@month)} {@year}" }

pub fn month_name(month: Month) -> Str { month_names[month - 1] }

const month_names = [
  "January", "February", "March", "April", "May", "June", "July", "August", "September", "October",
  "November", "December",
]

// A closed exercise gives out no more copies, but those who have one can finish it.
pub table Status | label: Str {
  draft          | "Draft"
  open           | "Open"
  closed         | "Closed"
}

// A trainee's first copy of an exercise is round 1, and going again deals the next.
pub type Round = Int where it >= 1, "Rounds are numbered from 1."
