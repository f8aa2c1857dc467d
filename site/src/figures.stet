// How the screens write figures and dates. These don't follow the reader's language, since a figure
// has to look the same on a slip, in a ledger and in the field where it's corrected.
import ../../share/exercise { Litres, Period, month_name }
import ../../share/movement { Day }

// As in "1,250.00". This is for pure alcohol. Bulk litres get typed back in, and a field refuses
// that comma in some languages, so they're printed plainly.
pub fn litres_text(litres: Litres) -> Text {
  (sign, hundredths) = (if litres < 0 { "−" } else { "" }, litres.units.abs())
  "{sign}{(hundredths / 100).with_commas()}.{(hundredths % 100).zero_pad(2)}"
}

expect litres_text(1250.5) == "1,250.50" and litres_text(-0.05) == "−0.05"

// As in "9 Mar".
pub fn day_text(period: Period, day: Day) -> Text {
  "{day} {month_name(period.month).first_bytes(3)}"
}

// To the nearest whole number.
pub fn percent(part: Int, whole: Int) -> Int { (part * 200 + whole) / (whole * 2) }

expect percent(1, 3) == 33 and percent(2, 3) == 67
