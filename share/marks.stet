// What a trainee can say about a line, and how that turns out.
import ./movement { Movement }

// A tick is only the trainee's own note that they've checked a line. `corrected` is a flag that has
// its correction.
pub type Mark = unchecked | ticked | flagged | corrected(Movement)

pub fn Mark.is_flag(self) -> Bool { self is :flagged | :corrected(_) }

pub fn Mark.correction(self) -> Movement? {
  if self is :corrected(correction) { correction } else { none }
}

pub table Verdict | label: Str               | is_miss: Bool {
  sound           | "Sound"                  | false
  caught          | "Caught"                 | false
  overlooked      | "Missed"                 | true
  miscorrected    | "Flagged, not put right" | true
  false_alarm     | "False alarm"            | false
}

pub data Score { caught: Int, missed: Int, false_alarms: Int }

pub fn Score.planted(self) -> Int { @caught + @missed }
