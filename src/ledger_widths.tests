// How a ledger fits screens of each width. These tests need layout, so they run in Chromium.
import test_tabs { BrowserTab, css }
import server/scenarios
import ./account { joined, signed_in }
import ./fixtures { published_sample }
import ./main { play }

with scenarios, test_tabs

fn expect_balances_and_marks_in_sight(tab: BrowserTab, width: Int) {
  tab.resize(width, 800)
  expect not tab.overflows_horizontally(css("html, .book, .book .ledger"))
  book = tab.bounding_box(css(".book"))
  cells = tab.bounding_boxes(css(".ledger td:nth-last-child(-n + 2)"))
  expect cells.size == 32 and book.x + book.width <= F64(width)
  for cell in cells {
    expect book.x <= cell.x and cell.x + cell.width <= book.x + book.width
  }
}

test "the sample month's balances and marks are in sight on a phone, a tablet and a laptop" {
  set_time_limit(2m)
  play(() => {
    _ = published_sample(signed_in("admin"))
    tab = joined("ann").open_tab("/")
    for step in ["Start Warehouse No. 2", "It agrees", "Flag this line"] { tab.click(step) }
    tab.type("Bulk litres", "2640")
    tab.click("Save correction")
    widths = [390, 641, 700, 768, 1025, 1080, 1130, 1280]
    for width in widths { expect_balances_and_marks_in_sight(tab, width) }

    for step in ["Hand in", "Hand it in"] { tab.click(step) }
    expect tab.is_visible("The ledger as it was handed in")
    for width in widths { expect_balances_and_marks_in_sight(tab, width) }
  })
}
