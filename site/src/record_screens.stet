// A trainee's record, as they see it and as a senior clerk does.
import fields
import icons { Icon }
import locale
import extra/data_table { column }
import ../../src/records { Record, RecordedRound }
import ./addresses
import ./layout { Shell }
import ./overview { MistakeChart, OverviewTotals }
import ./tables { plain_column }

view OwnRecordScreen() at "/record" in Shell {
  live record = await Server.records.mine()

  <RecordBody title="Your record" record={@record} trainee_id={none}/>
}

view TraineeRecordScreen(trainee_id: Text) at "/people/{trainee_id}/record" in Shell {
  live named = await Server.records.of_trainee(trainee_id)

  <RecordBody title="{@named.name}'s record" record={@named.record} trainee_id={trainee_id}/>
}

// `trainee_id` is none if the record is the reader's own.
view RecordBody(title: Text, record: Record, trainee_id: Text?) {
  <title>{title}</title>
  <header>
    <hgroup>
      <h1>{title}</h1>
      <p>"From every round that has been handed in, in all of the exercises."</p>
    </hgroup>
  </header>
  if record.rounds.is_empty() {
    <div class="empty">
      <Icon name={icons.chart_bar}/>
      <h2>"Nothing has been handed in yet"</h2>
      <p>"Each round will be listed here once it has."</p>
    </div>
  } else {
    <OverviewTotals overview={record.overview}/>
    <MistakeChart tallies={record.overview.tallies} weak={record.weak}/>
    <RoundTable rounds={record.rounds} trainee_id={trainee_id}/>
  }
}

data RoundRow {
  id: Text,
  title: Text,
  round: Int,
  handed_in: Moment,
  caught: Int,
  missed: Int,
  false_alarms: Int,
}

RoundRow is fields.Fields

fn RoundRow.new(recorded: RecordedRound) -> RoundRow {
  RecordedRound { id, title, round, handed_in, score } = recorded
  RoundRow {
    id,
    title,
    round,
    handed_in,
    caught: score.caught,
    missed: score.missed,
    false_alarms: score.false_alarms,
  }
}

view RoundTable(rounds: List<RecordedRound>, trainee_id: Text?) {
  live columns = [
    column("title", "Exercise", cell_class: "wrap"),
    column("round", "Round"),
    column("handed_in", "Handed in"),
    column("caught", "Caught"),
    column("missed", "Missed"),
    column("false_alarms", "False alarms"),
    plain_column("result", "Result"),
  ]
  live rows = rounds.map(recorded => RoundRow(recorded))
  live table = data_table.table(@rows, row => "{row.id} {row.round}", @columns)

  <section>
    <h2>"Rounds"</h2>
    <data_table.Table table={@table} label="Rounds" class="rounds">
      view cell(row, field) {
        match field {
          "handed_in" => "{locale.moment_date(row.handed_in)}"
          "result" => {
            address = if trainee_id is some(whose) {
              addresses.marked_copy(row.id, whose, row.round)
            } else {
              addresses.ledger(row.id, row.round)
            }
            <a href={address} aria-label="See result of {row.title}, round {row.round}">
              "See result"
            </a>
          }
          else => "{@table.cell_text(row, field)}"
        }
      }
    </data_table.Table>
    if @table.page_count > 1 { <data_table.Footer table={@table}/> }
  </section>
}
