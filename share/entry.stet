// An entry in an exercise: a correct slip, and a tempting wrong version of it.
import ./exercise { Period }
import ./mistakes { Mistake }
import ./movement { Bulk, Day, Direction, Movement, Name, Strength }

// What the wrong version says in place of the slip. A part that's none is copied correctly.
pub data Changes {
  day: Day? = none,
  direction: Direction? = none,
  party: Name? = none,
  lot: Name? = none,
  litres: Bulk? = none,
  strength: Strength? = none,
}

pub fn Changes.applied_to(self, slip: Movement) -> Movement {
  Movement {
    day: @day else slip.day,
    direction: @direction else slip.direction,
    party: @party else slip.party,
    lot: @lot else slip.lot,
    litres: @litres else slip.litres,
    strength: @strength else slip.strength,
  }
}

pub fn Changes.between(slip: Movement, wrong: Movement) -> Changes {
  var changes = Changes {}
  for part in slip.differences_for_planting(wrong) {
    match part {
      :day => changes.day = wrong.day
      :direction => changes.direction = wrong.direction
      :party => changes.party = wrong.party
      :lot => changes.lot = wrong.lot
      :litres => changes.litres = wrong.litres
      :strength => changes.strength = wrong.strength
    }
  }

  changes
}

pub type Lesson = Text where it.char_count() <= 300, "Keep the note to 300 characters."

// A trainee whose copy had the wrong version reads `lesson` after handing in.
pub data Entry { slip: Movement, changes: Changes, lesson: Lesson = "" }
  where not changes.applied_to(slip).same_for_planting(slip),
    "The wrong version has to differ from the slip."

pub data KeyedEntry { key id: Text, entry: Entry }

pub fn Entry.wrong(self) -> Movement { @changes.applied_to(@slip) }

pub fn Entry.mistake(self) -> Mistake {
  mistakes.classify(@slip, @wrong()) else panic("a wrong version differs from its slip")
}

// Returns a day that either version names, but the month doesn't have.
pub fn Entry.day_outside(self, period: Period) -> Day? {
  latest: Day = max(@slip.day, @wrong().day)
  if period.date(latest) is none { latest } else { none }
}

test "the changes between two movements lead from one to the other" (
  slip: Movement,
  wrong: Movement,
) {
  expect Changes.between(slip, wrong).applied_to(slip).same_for_planting(wrong)
}
