// What the screens' tables share.
import extra/data_table { Column, Query }

// A ledger is read from top to bottom, so all of its rows are drawn at once.
pub const one_page = Query { page_size: 1000 }

// A screen draws these columns' cells itself, and they don't sort.
pub fn plain_column(field: Str, label: Str) -> Column {
  data_table.column(field, label, has_data: false)
}

pub fn wrapping_column(field: Str, label: Str) -> Column {
  data_table.column(field, label, cell_class: "wrap", has_data: false)
}

pub fn figure_column(field: Str, label: Str) -> Column {
  data_table.column(field, label, numeric: true, has_data: false)
}
