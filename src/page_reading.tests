// How the tests read what a page shows.
import test_tabs { BrowserTab, css }

// The rows of the table that has this class, each as its cells' texts with a bar between them.
pub fn row_texts(tab: BrowserTab, table_class: Str) -> List<Text> {
  width = tab.count(css(".{table_class} thead th"))
  cells = tab.texts(css(".{table_class} tbody td"))
  List.filled_by(cells.size / width, row => cells[row * width..(row + 1) * width].join("|"))
}
