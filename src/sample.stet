// An invented month that a senior clerk can load, to see how an exercise works.
import csv
import ../share/entry { Changes, Entry, Lesson }
import ../share/exercise { Details, Period }
import ../share/movement { Bulk, Day, Direction, Movement, Name, Strength }

pub const details = Details {
  title: "Warehouse No. 2",
  period: Period { month: 11, year: 2026 },
  opening_balance: 48_210.55,
  errors_per_copy: 4,
  briefing: "November's ledger was written up in a hurry, and the return is due on Friday. Check every line against its slip. The slips are right.",
}

const sheet: Str = embed "sample.csv"

data Row {
  day: Day,
  direction: Direction,
  party: Name,
  lot: Name,
  litres: Bulk,
  strength: Strength,
  wrong_day: Day?,
  wrong_direction: Direction?,
  wrong_party: Name?,
  wrong_lot: Name?,
  wrong_litres: Bulk?,
  wrong_strength: Strength?,
  lesson: Lesson,
}

Row is csv.Csv

pub fn entries() -> List<Entry> {
  rows = csv.decode<Row>(sheet, ',') catch _ { panic("the sample's sheet is tested") }
  rows.map(row => row.entry())
}

fn Row.entry(self) -> Entry {
  Row { day, direction, party, lot, litres, strength, lesson, .. } = self
  changes = Changes {
    day: @wrong_day,
    direction: @wrong_direction,
    party: @wrong_party,
    lot: @wrong_lot,
    litres: @wrong_litres,
    strength: @wrong_strength,
  }

  Entry { slip: Movement { day, direction, party, lot, litres, strength }, changes, lesson }
}

test "the sample has every kind of single mistake" {
  expect Set.of(entries().map(entry => entry.mistake())).size == 8
}
