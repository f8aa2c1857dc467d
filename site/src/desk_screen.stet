// Where a trainee checks their copy of the ledger against the slips.
import icons { Icon }
import ../../src/desk
import ../../src/sheet { Cover }
import ./layout { Shell }
import ./ledger_table { LedgerTable }
import ./slip { Slip }

// `line` is kept in the address, so a reload comes back to the same place.
view DeskScreen(id: Text, edit line: Int = 1) at "/ledgers/{id}" in Shell {
  live mine = await Server.desk.my_sheet(id)
  live number = @line.clamp(1, @mine.lines.size)
  live current = @mine.lines[@number - 1]

  <title>{@mine.cover.title}</title>
  <header>
    <Heading cover={@mine.cover}/>
  </header>
  if not @mine.cover.briefing.is_blank() { <p class="briefing">{@mine.cover.briefing}</p> }
  <div class="desk">
    <div class="stack">
      <LedgerTable
        sheet={@mine}
        picked={@number}
        on.pick={
          @line = value
          Window.scroll_into_view("slip-pager")
        }
      >
        view margin(_line) {}
      </LedgerTable>
    </div>
    <aside class="stack" aria-label="The line's slip" tabindex="-1">
      <SlipPager number={@number} count={@mine.lines.size} on.pick={@line = value}/>
      <Slip number={@number} slip={@current.slip} period={@mine.cover.period}/>
    </aside>
  </div>
}

view Heading(cover: Cover) {
  <hgroup>
    <h1>{cover.title}</h1>
    <p>
      "Stock ledger for {cover.period.label()}, in litres of pure alcohol (LPA)"
      if cover.error_count is some(count) { " · {count.with_noun("error", "errors")} to find" }
    </p>
  </hgroup>
}

view SlipPager(number: Int, count: Int, on.pick: Int) {
  <div class="row" id="slip-pager">
    <h2>"Slip {number} of {count}"</h2>
    <button
      class="icon end"
      aria-label="Previous slip"
      disabled={number == 1}
      on.click={on.pick(number - 1)}
    >
      <Icon name={icons.chevron_left}/>
    </button>
    <button
      class="icon"
      aria-label="Next slip"
      disabled={number == count}
      on.click={on.pick(number + 1)}
    >
      <Icon name={icons.chevron_right}/>
    </button>
  </div>
}
