// A small exercise that the tests share, with figures that are easy to work out by hand.
import calls { Seen }
import test_tabs { BrowserTab, css }
import server/scenarios { TestClient }
import ../share/entry { Changes, Entry }
import ../share/exercise { Details, ErrorCount, Period, Title }
import ../share/movement { Bulk, Day, Direction, Movement, Strength }
import ./entries
import ./exercises { Summary }
import ./publishing
import ./work { Line }

pub fn march(errors_per_copy: ErrorCount = 2) -> Details {
  Details {
    title: "Bond 1",
    period: Period { month: 3, year: 2026 },
    opening_balance: 1000,
    errors_per_copy,
  }
}

// In pure alcohol the slips are +750, -200, +140 and -50.
// Their wrong versions are +912, +200, +14 and -56.
pub fn four_entries() -> List<Entry> {
  [
    Entry {
      slip: slip(2, :receipt, 1250, 60),
      changes: Changes { litres: 1520 },
      lesson: "Lesson one",
    },
    Entry {
      slip: slip(9, :removal, 400, 50),
      changes: Changes { direction: :receipt },
      lesson: "Lesson two",
    },
    Entry {
      slip: slip(16, :receipt, 200, 70),
      changes: Changes { litres: 20 },
      lesson: "Lesson three",
    },
    Entry {
      slip: slip(31, :removal, 100, 50),
      changes: Changes { strength: 56 },
      lesson: "Lesson four",
    },
  ]
}

pub fn slip(day: Day, direction: Direction, litres: Bulk, strength: Strength) -> Movement {
  party = if direction is :receipt { "Still house" } else { "Bottling hall" }
  Movement { day, direction, party, lot: "C-{day}", litres, strength }
}

// The copy in which the lines that have these numbers are planted.
pub fn copy_with(planted: [Int]) -> List<Line> {
  List.filled_by(4, i => Line.of(four_entries()[i], planted.has(i + 1)))
}

// Returns the id of a new draft that has the four entries.
pub fn drafted(senior: TestClient, details: Details = march()) -> Text {
  id = senior.send(Server.exercises.create(details))
  for entry in four_entries() { senior.send(Server.entries.add(id, entry)) }
  id
}

pub fn published(senior: TestClient, details: Details = march()) -> Text {
  id = drafted(senior, details)
  senior.send(Server.publishing.open(seen_now(senior, id)))
  id
}

pub fn published_sample(senior: TestClient) -> Text {
  id = senior.send(Server.exercises.load_sample())
  senior.send(Server.publishing.open(seen_now(senior, id)))
  id
}

pub const wrong_day = Changes { day: 28 }
pub const wrong_name = Changes { party: "Spirit store" }
pub const wrong_strength = Changes { strength: 56 }

// An open exercise that has a line for each of these wrong versions, in this order.
pub fn published_with(
  senior: TestClient,
  errors: ErrorCount,
  versions: [Changes],
  title: Title = "Bond 1",
) -> Text {
  id = senior.send(Server.exercises.create(Details { ..march(errors), title }))
  for i, changes in versions {
    senior.send(Server.entries.add(id, Entry { slip: slip(i + 1, :receipt, 100, 50), changes }))
  }

  senior.send(Server.publishing.open(seen_now(senior, id)))
  id
}

pub fn opened(senior: TestClient, title: Title, written: [Entry], errors: ErrorCount) -> Text {
  id = senior.send(Server.exercises.create(Details { ..march(errors), title }))
  for entry in written { senior.send(Server.entries.add(id, entry)) }
  senior.send(Server.publishing.open(seen_now(senior, id)))
  id
}

// Three receipts whose firm has a letter missing.
pub fn misspelt() -> List<Entry> {
  figures: List<(Bulk, Bulk)> = [(450, 540), (1260, 1620), (200, 20)]
  List.filled_by(3, i => Entry {
    slip: Movement { ..slip(i + 1, :receipt, figures[i].0, 60), party: "Stil house" },
    changes: Changes { litres: figures[i].1 },
  })
}

pub fn seen_now(senior: TestClient, id: Str) -> Seen<Summary> {
  Seen.of(senior.send(Server.exercises.summary(id)))
}

// The rows of the table that has this class, each as its cells' texts with a bar between them.
pub fn row_texts(tab: BrowserTab, table_class: Str) -> List<Text> {
  width = tab.count(css(".{table_class} thead th"))
  cells = tab.texts(css(".{table_class} tbody td"))
  List.filled_by(cells.size / width, row => cells[row * width..(row + 1) * width].join("|"))
}
