// Where a trainee checks their copy of the ledger against the slips.
import calls { Seen }
import widgets/shortcuts { Command }
import ../../share/exercise { Round }
import ../../share/ledger
import ../../share/marks { Mark }
import ../../src/assignments
import ../../src/desk
import ../../src/reviews
import ../../src/sheet { Cover, Sheet }
import ./figures { litres_text }
import ./hand_in_button { HandInButton }
import ./layout { Shell }
import ./ledger_table { LedgerTable }
import ./mark_controls { MarkControls }
import ./missed_before { MissedBefore }
import ./review { ReviewBody }
import ./round_controls { GoAgain, OtherRounds }
import ./slip { SlipViewer }
import ./unsaved_typing

// `line` is kept in the address, so a reload comes back to the same place.
view DeskScreen(id: Text, edit line: Int = 1) at "/ledgers/{id}" in Shell {
  live mine = await Server.desk.my_sheet(id)

  <OwnCopy id={id} round={1} sheet={@mine} picked={edit @line}/>
}

view LaterDeskScreen(
  id: Text,
  round: Round,
  edit line: Int = 1,
) at "/ledgers/{id}/rounds/{round}" in Shell {
  live mine = await Server.desk.my_sheet(id, round: round)

  <unsaved_typing.KeepToOneAddress id={id} round={round}/>
  <OwnCopy id={id} round={round} sheet={@mine} picked={edit @line}/>
}

view OwnCopy(id: Text, round: Round, sheet: Sheet, edit picked: Int) {
  <title>{sheet.cover.title}</title>
  if sheet.handed_in is none {
    <Desk id={id} round={round} sheet={sheet} picked={edit @picked}/>
  } else {
    <OwnReview id={id} round={round} cover={sheet.cover}/>
  }
}

view OwnReview(id: Text, round: Round, cover: Cover) {
  live marked = Server.reviews.mine(id, round: round)
  live listed = Server.assignments.mine()
  live assignment = @listed?.first_where(it => it.id == id)

  <header>
    <Heading cover={cover} round={round}/>
    <span class="badge success">"Handed in"</span>
    if @assignment is some(found) and found.round == round { <GoAgain assignment={found}/> }
  </header>
  if @assignment is some(found) { <OtherRounds assignment={found} shown={round}/> }
  if @marked is some(review) { <ReviewBody review={review}/> }
}

type Step = next | previous | tick | flag

const commands = [
  Command { id: Step.tick, label: "Tick", keys: "t" },
  Command { id: Step.flag, label: "Flag", keys: "f" },
  Command { id: Step.next, label: "Next", keys: "j" },
  Command { id: Step.previous, label: "Previous", keys: "k" },
]

view Desk(id: Text, round: Round, sheet: Sheet, edit picked: Int) {
  live current = sheet.lines[@picked.clamp(1, sheet.lines.size) - 1]
  live decision = calls.deciding_on(@current.mark)

  // The last mark that they gave this line, if it's still on its way to the server.
  live sent = Server.desk.set_mark.pending.last_where(
    it => (it.args.id, it.args.round, it.args.number) == (id, round, @current.number)
  )?.args.mark
  live latest = @sent else @current.mark
  live is_locked = unsaved_typing.is_locked(id, round)
  var just_saved: Int? = none  // the number of a line
  var listener = shortcuts.Listener()

  fn move_by(lines: Int) {
    @picked = (@current.number + lines).clamp(1, sheet.lines.size)

    // Where the slip is above the ledger, following the line would scroll the slip away.
    if Window.matches_media("(width > 64rem)") { Window.scroll_into_view("line-{@picked}") }
  }

  action save_mark(mark: Mark) {
    overlap if running

    if @sent == mark { return }
    number = @current.number

    // Marks are saved in order, so this one replaces any that's ahead of it.
    // allow(unchecked-edit): `earlier` is their own mark, and didn't come from a refresh.
    seen = if @sent is some(earlier) { Seen.of(earlier) } else { @decision.seen }
    await Server.desk.set_mark(id, number, seen, mark, round: round)
    @just_saved = number
  }

  // This goes by the mark that the line has now, which may be newer than the one that was saved.
  // It's a task because code that has awaited a save still has the `sheet` that it began with.
  task go_on {
    run while @just_saved is not none

    if @just_saved == @current.number and @sent is none {
      match @current.mark {
        :ticked | :corrected(_) => move_by(1)
        :flagged => Window.focus("movement-day")
        :unchecked => {}
      }
    }

    @just_saved = none
  }

  fn run(step: Step) {
    match step {
      :next => move_by(1)
      :previous => move_by(-1)
      :tick | :flag if @latest.is_flag() => {}  // A stray key mustn't wipe out a correction.
      :tick => save_mark(:ticked)
      :flag => save_mark(:flagged)
    }
  }

  <div
    class="stack screen"
    on.keydown={if @listener.press(event, commands) is some(step) { run(step) }}
  >
    <header class="row">
      <Heading cover={sheet.cover} round={round}/>
      <HandInButton id={id} round={round} marks={sheet.lines.map(line => line.mark)}/>
    </header>
    if not sheet.cover.briefing.is_blank() { <p class="briefing">{sheet.cover.briefing}</p> }
    <div class="desk">
      <div class="stack">
        <LedgerTable
          sheet={sheet}
          picked={@current.number}
          on.pick={
            @picked = value
            Window.scroll_into_view("slip-pager")
          }
        />
        <CorrectedBalance sheet={sheet}/>
        <MissedBefore id={id} round={round}/>
      </div>
      <aside class="stack" aria-label="The line's slip" tabindex="-1" inert={@is_locked}>
        <SlipViewer sheet={sheet} line={@current} on.pick={move_by(value - @current.number)}/>
        <MarkControls
          id={id}
          round={round}
          line={@current}
          on.mark={save_mark(value)}
          on.corrected={@just_saved = @current.number}
        />
        if not @current.mark.is_flag() { <shortcuts.Sheet commands={commands} class="wide-only"/> }
      </aside>
    </div>
  </div>
}

view CorrectedBalance(sheet: Sheet) {
  live corrected = sheet.lines.map(line => line.mark.correction() else line.written)

  if sheet.lines.any(line => line.mark is :corrected(_)) {
    closing = litres_text(ledger.closing_balance(sheet.opening_balance, @corrected))
    <p class="muted">"With your corrections, the month would close at {closing} LPA."</p>
  }
}

view Heading(cover: Cover, round: Round) {
  <hgroup>
    <h1>{cover.title}</h1>
    <p>
      "Round {round} · Stock ledger for {cover.period.label()}, in litres of pure alcohol (LPA)"
      if cover.error_count is some(count) { " · {count.with_noun("error", "errors")} planted" }
    </p>
  </hgroup>
}
