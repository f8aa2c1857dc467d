// An exercise's entries as a senior clerk sees them: the true ledger, with each wrong version.
import calls
import fields
import icons { Icon }
import extra/data_table { Column }
import widgets/dialog
import ../../share/entry { Entry, KeyedEntry }
import ../../share/exercise { Details, Litres }
import ../../share/ledger
import ../../src/entries
import ../../src/exercises { Summary }
import ./tables { figure_column, one_page, plain_column, wrapping_column }
import ./entry_forms { EditEntryDialog }
import ./figures { day_text, litres_text }

data EntryRow { id: Text, number: Int, entry: Entry, balance: Litres }
EntryRow is fields.Fields

fn entry_rows(details: Details, listed: [KeyedEntry]) -> List<EntryRow> {
  balances = ledger.balances(details.opening_balance, listed.map(it => it.entry.slip))
  List.filled_by(listed.size, i => EntryRow {
    id: listed[i].id,
    number: i + 1,
    entry: listed[i].entry,
    balance: balances[i],
  })
}

// A running balance only makes sense in the ledger's order, so no column sorts.
fn entry_columns(is_draft: Bool) -> List<Column> {
  var columns: List<Column> = [
    plain_column("number", "Slip"),
    plain_column("day", "Date"),
    wrapping_column("party", "Particulars"),
    figure_column("litres", "Bulk litres"),
    figure_column("strength", "Strength"),
    figure_column("balance", "Balance LPA"),
    wrapping_column("wrong", "Wrong version"),
  ]
  if is_draft {
    columns.push(data_table.actions_column("Actions", width: 104))
  }

  columns
}

pub view EntriesTable(summary: Summary, listed: List<KeyedEntry>) {
  live rows = entry_rows(summary.details, listed)
  live columns = entry_columns(summary.status is :draft)
  live table = data_table.table(@rows, row => row.id, @columns, one_page)
  var edited_id: Text? = none

  <data_table.Table
    table={@table}
    label="Entries"
    class="entries"
    empty="No entries yet. Add the month's first slip."
  >
    view cell(row, field) {
      slip = row.entry.slip
      match field {
        "number" => "{row.number}"
        "day" => "{day_text(summary.details.period, slip.day)}"
        "party" => <div class="two-lines">
          "{slip.particulars()} " <small>{slip.lot}</small>
        </div>
        "litres" => "{slip.litres}"
        "strength" => "{slip.strength}%"
        "balance" => <span class.danger={row.balance < 0}>{litres_text(row.balance)}</span>
        "wrong" => <WrongVersion entry={row.entry}/>
        else => <EntryButtons id={summary.id} row={row} on.open={@edited_id = row.id}/>
      }
    }
  </data_table.Table>
  if listed.first_where(it => it.id == @edited_id) is some(edited) {
    <EditEntryDialog id={summary.id} listed={edited} on.close={@edited_id = none}/>
  }
}

pub view WrongVersion(entry: Entry) {
  live wrong = entry.wrong()

  <div class="two-lines">
    "{entry.mistake().label} "
    for part in entry.slip.differences_for_planting(@wrong) {
      <small><b class="danger">{@wrong.text_of(part)}</b> " for {entry.slip.text_of(part)}"</small>
    }
  </div>
}

view EntryButtons(id: Text, row: EntryRow, on.open) {
  live decision = calls.deciding_on(KeyedEntry { id: row.id, entry: row.entry })

  <button class="ghost icon small" aria-label="Edit slip {row.number}" on.click={on.open()}>
    <Icon name={icons.pencil}/>
  </button>
  <button
    class="ghost icon small"
    aria-label="Remove slip {row.number}"
    on.click={
      if await dialog.confirm("Remove slip {row.number}?", accept: "Remove", is_destructive: true) {
        await Server.entries.remove(id, @decision.seen)
      }
    }
  >
    <Icon name={icons.trash}/>
  </button>
}
