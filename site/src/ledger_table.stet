// A copy of the ledger, in which one line is picked to go with its slip.
import fields
import extra/data_table { Column }
import ../../share/exercise { Period }
import ../../share/marks { Verdict }
import ../../src/sheet { Sheet, SheetLine }
import ./figures { day_text, litres_text }
import ./mark_icons { MarkIcon, VerdictIcon }
import ./tables { figure_column, one_page, plain_column, wrapping_column }

data LedgerRow { line: SheetLine }
LedgerRow is fields.Fields

// desk_layout.css hides these classes where there's no room. A phone has neither.
fn not_on_phone(column: Column) -> Column { Column { ..column, cell_class: "not-on-phone" } }
fn not_on_tablet(column: Column) -> Column { Column { ..column, cell_class: "not-on-tablet" } }

// The last column has the trainee's marks, or each line's verdict once there are `verdicts`.
pub view LedgerTable(sheet: Sheet, picked: Int, on.pick: Int, verdicts: List<Verdict> = []) {
  live columns = [
    plain_column("number", "Slip"),
    not_on_phone(plain_column("day", "Date")),
    wrapping_column("party", "Particulars"),
    not_on_phone(plain_column("lot", "Cask or lot")),
    not_on_phone(figure_column("litres", "Bulk litres")),
    not_on_phone(figure_column("strength", "% vol")),
    not_on_tablet(figure_column("in", "In LPA")),
    not_on_tablet(figure_column("out", "Out LPA")),
    figure_column("balance", "Balance"),
    plain_column("margin", "Mark"),
  ]
  live rows = sheet.lines.map(line => LedgerRow { line })
  live table = data_table.table(@rows, row => "{row.line.number}", @columns, one_page)
  live closing = sheet.lines.last()?.balance else sheet.opening_balance

  <div class="book">
    <p class="carried">
      <span>"Brought forward "</span><b>"{litres_text(sheet.opening_balance)} LPA"</b>
    </p>
    <data_table.Table table={@table} label="Stock ledger" cards={false} class="ledger">
      // The table's own heading doesn't get its column's class, so it wouldn't be hidden with it.
      view header(_index, column) {
        <th scope="col" class={column.cell_class} class.numeric={column.numeric}>
          <span>{column.label}</span>
        </th>
      }
      view cell(row, field) {
        number = row.line.number
        match field {
          "number" => <button
            class="plain row-link"
            id="line-{number}"
            aria-label="Line {number}"
            aria-current={if number == picked { "true" }}
            on.click={on.pick(number)}
          >
            "{number}"
          </button>
          "margin" => if verdicts.get(number - 1) is some(verdict) {
            <VerdictIcon verdict={verdict}/>
          } else {
            <MarkIcon mark={row.line.mark}/>
          }
          else => <LedgerCell line={row.line} field={field} period={sheet.cover.period}/>
        }
      }
    </data_table.Table>
    <p class="carried"><span>"Carried forward "</span><b>"{litres_text(@closing)} LPA"</b></p>
  </div>
}

// A correction is inked in under what it changes. The LPA and the balance stay as they were
// written.
view LedgerCell(line: SheetLine, field: Str, period: Period) {
  written = line.written
  typed = line.mark.correction() else written

  match field {
    "day" => <Inked written={day_text(period, written.day)} typed={day_text(period, typed.day)}/>
    "party" => <Inked written={written.particulars()} typed={typed.particulars()} class="name"/>
    "lot" => <Inked written={written.lot} typed={typed.lot} class="name"/>
    "litres" => <Inked written="{written.litres}" typed="{typed.litres}"/>
    "strength" => <Inked written="{written.strength}" typed="{typed.strength}"/>
    "in" => if written.direction is :receipt { "{litres_text(written.alcohol())}" }
    "out" => if written.direction is :removal { "{litres_text(written.alcohol())}" }
    else => <b>{litres_text(line.balance)}</b>
  }
}

view Inked(written: Str, typed: Str, ...span) {
  if written == typed {
    "{written}"
  } else {
    <span class="inked" ...><del>{written}</del> " " <ins>{typed}</ins></span>
  }
}
