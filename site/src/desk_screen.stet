// Where a trainee checks their copy of the ledger against the slips.
import ../../share/exercise { Round }
import ../../share/ledger
import ../../share/marks { Mark }
import ../../src/assignments
import ../../src/desk
import ../../src/reviews
import ../../src/sheet { Cover, Sheet }
import ./desk_keys { DeskKeys, KeyList }
import ./desk_layout { DeskLayout }
import ./figures { litres_text }
import ./hand_in_button { HandInButton }
import ./layout { Shell }
import ./ledger_table { LedgerTable }
import ./mark_controls { MarkControls }
import ./mark_saving { mark_saver }
import ./missed_before { MissedBefore }
import ./review { ReviewBody }
import ./round_controls { GoAgain, OtherRounds }
import ./slip { SlipViewer }
import ./unsaved_typing

// `line` is kept in the address, so a reload comes back to the same place.
view DeskScreen(id: Text, edit line: Int = 1) at "/ledgers/{id}" in Shell {
  live mine = await Server.desk.my_sheet(id, round: 1)

  <OwnCopy id={id} round={1} sheet={@mine} picked={edit @line}/>
}

view LaterDeskScreen(
  id: Text,
  round: Round,
  edit line: Int = 1,
) at "/ledgers/{id}/rounds/{round}" in Shell {
  live mine = await Server.desk.my_sheet(id, round: round)

  <unsaved_typing.KeepToOneAddress id={id} round={round}/>
  <OwnCopy id={id} round={round} sheet={@mine} picked={edit @line}/>
}

view OwnCopy(id: Text, round: Round, sheet: Sheet, edit picked: Int) {
  <title>{sheet.cover.title}</title>
  if sheet.handed_in is none {
    <Desk id={id} round={round} sheet={sheet} picked={edit @picked}/>
  } else {
    <OwnReview id={id} round={round} cover={sheet.cover}/>
  }
}

view OwnReview(id: Text, round: Round, cover: Cover) {
  live marked = Server.reviews.mine(id, round: round)
  live listed = Server.assignments.mine()
  live assignment = @listed?.first_where(it => it.id == id)

  <header>
    <Heading cover={cover} round={round}/>
    <span class="badge success">"Handed in"</span>
    if @assignment is some(found) and found.round == round { <GoAgain assignment={found}/> }
  </header>
  if @assignment is some(found) { <OtherRounds assignment={found} shown={round}/> }
  if @marked is some(review) { <ReviewBody review={review}/> }
}

view Desk(id: Text, round: Round, sheet: Sheet, edit picked: Int) {
  live current = sheet.lines[@picked.clamp(1, sheet.lines.size) - 1]
  live saver = mark_saver(id, round, @current, on.settled: go_on(value))
  live is_locked = unsaved_typing.is_locked(id, round)

  fn move_by(lines: Int) {
    @picked = (@current.number + lines).clamp(1, sheet.lines.size)
    desk_layout.follow_line(@picked)
  }

  fn go_on(saved: Mark) {
    match saved {
      :ticked | :corrected(_) => move_by(1)
      :flagged => Window.focus("movement-day")
      :unchecked => {}
    }
  }

  <DeskKeys
    class="stack screen"
    mark={@saver.latest}
    on.move={move_by(value)}
    on.mark={@saver.save(value)}
  >
    <header class="row">
      <Heading cover={sheet.cover} round={round}/>
      <HandInButton id={id} round={round} marks={sheet.lines.map(line => line.mark)}/>
    </header>
    if not sheet.cover.briefing.is_blank() { <p class="briefing">{sheet.cover.briefing}</p> }
    <DeskLayout tabindex="-1" inert={@is_locked}>
      view ledger() {
        <div class="stack">
          <LedgerTable
            sheet={sheet}
            picked={@current.number}
            on.pick={
              @picked = value
              desk_layout.scroll_to_slip()
            }
          />
          <CorrectedBalance sheet={sheet}/>
          <MissedBefore id={id} round={round}/>
        </div>
      }
      view slip() {
        <SlipViewer sheet={sheet} line={@current} on.pick={move_by(value - @current.number)}/>
        <MarkControls
          id={id}
          round={round}
          line={@current}
          on.mark={@saver.save(value)}
          on.corrected={@saver.note_correction()}
        />
        if not @current.mark.is_flag() { <KeyList/> }
      }
    </DeskLayout>
  </DeskKeys>
}

view CorrectedBalance(sheet: Sheet) {
  live corrected = sheet.lines.map(line => line.mark.correction() else line.written)

  if sheet.lines.any(line => line.mark is :corrected(_)) {
    closing = litres_text(ledger.closing_balance(sheet.opening_balance, @corrected))
    <p class="muted">"With your corrections, the month would close at {closing} LPA."</p>
  }
}

view Heading(cover: Cover, round: Round) {
  <hgroup>
    <h1>{cover.title}</h1>
    <p>
      "Round {round} · Stock ledger for {cover.period.label()}, in litres of pure alcohol (LPA)"
      if cover.error_count is some(count) { " · {count.with_noun("error", "errors")} planted" }
    </p>
  </hgroup>
}
