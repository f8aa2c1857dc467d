// Small exercises that the tests share, with figures that are easy to work out by hand.
import ../share/entry { Changes, Entry }
import ../share/exercise { Details, ErrorCount, Period, Title }
import ../share/movement { Bulk, Day, Direction, Movement, Strength }
import ./work { Line }

pub fn march(errors_per_copy: ErrorCount = 2, title: Title = "Bond 1") -> Details {
  Details { title, period: Period { month: 3, year: 2026 }, opening_balance: 1000, errors_per_copy }
}

// In pure alcohol the slips are +750, -200, +140 and -50.
// Their wrong versions are +912, +200, +14 and -56.
pub fn four_entries() -> List<Entry> {
  [
    Entry {
      slip: slip(2, :receipt, 1250, 60),
      changes: Changes { litres: 1520 },
      lesson: "Lesson one",
    },
    Entry {
      slip: slip(9, :removal, 400, 50),
      changes: Changes { direction: :receipt },
      lesson: "Lesson two",
    },
    Entry {
      slip: slip(16, :receipt, 200, 70),
      changes: Changes { litres: 20 },
      lesson: "Lesson three",
    },
    Entry {
      slip: slip(31, :removal, 100, 50),
      changes: Changes { strength: 56 },
      lesson: "Lesson four",
    },
  ]
}

pub fn slip(day: Day, direction: Direction, litres: Bulk, strength: Strength) -> Movement {
  party = if direction is :receipt { "Still house" } else { "Bottling hall" }
  Movement { day, direction, party, lot: "C-{day}", litres, strength }
}

// The copy in which the lines that have these numbers are planted.
pub fn copy_with(planted: [Int]) -> List<Line> {
  List.filled_by(4, i => Line.of(four_entries()[i], planted.has(i + 1)))
}

pub const wrong_day = Changes { day: 28 }
pub const wrong_name = Changes { party: "Spirit store" }
pub const wrong_strength = Changes { strength: 56 }

// A receipt for each of these wrong versions, on the days from the 1st.
pub fn receipts_with(versions: [Changes]) -> List<Entry> {
  List.filled_by(versions.size, i => Entry {
    slip: slip(i + 1, :receipt, 100, 50),
    changes: versions[i],
  })
}

// Three receipts whose firm has a letter missing.
pub fn misspelt() -> List<Entry> {
  figures: List<(Bulk, Bulk)> = [(450, 540), (1260, 1620), (200, 20)]
  List.filled_by(3, i => Entry {
    slip: Movement { ..slip(i + 1, :receipt, figures[i].0, 60), party: "Stil house" },
    changes: Changes { litres: figures[i].1 },
  })
}
