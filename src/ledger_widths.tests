// How a ledger fits screens of each width. The tests that measure it run in Chromium.
import test_tabs { BrowserTab, css }
import server/scenarios
import ../share/movement { Movement }
import ./account { joined, signed_in }
import ./desk
import ./fixtures { march }
import ./main { play }
import ./senior_steps { published, published_sample }
import ./trainee_steps { hand_in_now, mark_line, started, trainee_dealt }

with scenarios, test_tabs

fn expect_balances_and_marks_in_sight(tab: BrowserTab, width: Int) {
  tab.resize(width, 800)
  expect not tab.overflows_horizontally(css("html, .book, .book .ledger"))
  book = tab.bounding_box(css(".book"))
  cells = tab.bounding_boxes(css(".ledger td:nth-last-child(-n + 2)"))
  expect cells.size == 32 and book.x + book.width <= F64(width)
  for cell in cells {
    expect book.x <= cell.x and cell.x + cell.width <= book.x + book.width
  }
}

test "the sample month's balances and marks are in sight on a phone, a tablet and a laptop" {
  set_time_limit(2m)
  play(() => {
    _ = published_sample(signed_in("admin"))
    tab = joined("ann").open_tab("/")
    for step in ["Start Warehouse No. 2", "It agrees", "Flag this line"] { tab.click(step) }
    tab.type("Bulk litres", "2640")
    tab.click("Save correction")
    widths = [390, 641, 700, 768, 1025, 1080, 1130, 1280]
    for width in widths { expect_balances_and_marks_in_sight(tab, width) }

    for step in ["Hand in", "Hand it in"] { tab.click(step) }
    expect tab.is_visible("The ledger as it was handed in")
    for width in widths { expect_balances_and_marks_in_sight(tab, width) }
  })
}

// All that the ledger has on line 2 can be read, in its row or under its slip.
fn expect_second_line_readable(tab: BrowserTab, written: Movement, correction: Movement) {
  shown = tab.texts(css(".ledger tr:nth-child(2) td, .ledger-says")).join(" ")
  alcohol = written.alcohol().units
  expect shown.contains("{(alcohol / 100).with_commas()}.{(alcohol % 100).zero_pad(2)}")
  for it in [written, correction] {
    parts: List<Text> = [it.particulars(), it.lot, "{it.litres}", "{it.strength}"]
    for part in parts { expect shown.contains(part) }
  }

  expect shown.contains("{written.day} Nov")
  expect shown.contains("{correction.day} Nov")
    or shown.contains("Day corrected to {correction.day}")
}

// It tries one pixel past each rem, since a layout is tightest just after it changes.
test "from 390 pixels up, no balance or mark is hidden, and the picked line can be read" {
  set_time_limit(5m)
  play(() => {
    (ann, id) = (joined("ann"), published_sample(signed_in("admin")))
    _ = started(ann, id)
    written = copy ann.send(Server.desk.my_sheet(id)).lines[1].written
    widest = Movement {
      day: 28,
      direction: :receipt,
      party: "W".repeat(50),
      lot: "M".repeat(50),
      litres: 1_000_000,
      strength: 100,
    }

    mark_line(ann, id, 2, :corrected(widest))
    if each(false, true) { hand_in_now(ann, id) }
    tab = ann.open_tab("/ledgers/{id}")
    tab.click("Line 2")
    for rems in 24..=82 {
      expect_balances_and_marks_in_sight(tab, max(390, rems * 16 + 1))
      expect_second_line_readable(tab, written, widest)
    }
  })
}

test "a phone repeats the line under its slip, as the ledger has it" {
  play(() => {
    id = published(signed_in("admin"), march(1))
    tab = trainee_dealt(id, [1]).open_tab("/ledgers/{id}")
    tab.resize(390, 800)
    expect tab.has_text(css(".ledger-says"), "2 Mar · From Still house · C-2")
    expect tab.has_text(css(".ledger-says"), "In: 1520.00 litres at 60.0% = 912.00 LPA")
  })
}

const every_column =
  "Slip|Date|Particulars|Cask or lot|Bulk litres|% vol|In LPA|Out LPA|Balance|Mark"

const on_a_tablet = "Slip|Date|Particulars|Cask or lot|Bulk litres|% vol|Balance|Mark"
const on_a_phone = "Slip|Particulars|Balance|Mark"

test "each width has its columns, and the line is repeated until all are beside the slip" {
  play(() => {
    id = published(signed_in("admin"), march(1))
    tab = trainee_dealt(id, [1]).open_tab("/ledgers/{id}")
    for (width, headings) in [
      (640, on_a_phone), (641, on_a_tablet), (800, on_a_tablet), (801, every_column),
      (1024, every_column), (1025, on_a_tablet), (1120, on_a_tablet), (1121, every_column),
    ] {
      tab.resize(width, 800)
      expect tab.texts(css(".ledger th")).join("|") == headings
      expect tab.texts(css(".ledger td")).size == 4 * tab.texts(css(".ledger th")).size
      expect tab.is_visible("The ledger says") == (width <= 1120)
    }
  })
}

// This fails if the style sheet and the page's code have different widths for that.
test "the window follows the picked line just where the slip is beside the ledger" {
  set_time_limit(2m)
  play(() => {
    _ = published_sample(signed_in("admin"))
    (tab, width) = (joined("ann").open_tab("/"), each(1024, 1025))
    tab.resize(width, 600)
    tab.click("Start Warehouse No. 2")
    for _ in 0..15 { tab.press("j") }
    (book, aside) = (tab.bounding_box(css(".book")), tab.bounding_box(css("aside")))
    is_beside = book.x + book.width <= aside.x
    expect is_beside == (width == 1025) and (tab.bounding_box("Line 16").y < 600) == is_beside
  })
}
