// How trainees have done on one exercise.
import fields
import icons { Icon }
import locale
import extra/data_table { column }
import ../../share/entry { Entry, KeyedEntry }
import ../../share/marks { Score }
import ../../src/reports { Report, Trainee }
import ./addresses
import ./entries_table { WrongVersion }
import ./figures { percent }
import ./overview { MistakeChart, OverviewTotals }
import ./tables { one_page, plain_column, wrapping_column }

pub view ExerciseReport(id: Text, report: Report, listed: List<KeyedEntry>) {
  if report.trainees.is_empty() {
    <div class="empty">
      <Icon name={icons.users}/>
      <h2>"Nobody has started yet"</h2>
      <p>
        "While it's open, trainees find it on their first screen. "
        <a href="/people">"Invite some"</a>
      </p>
    </div>
  } else if report.overview.handed_in == 0 {
    <TraineeTable id={id} trainees={report.trainees}/>
  } else {
    <p class="muted">
      "The totals and the chart count only first rounds, since later ones are aimed at what a trainee misses."
    </p>
    <OverviewTotals overview={report.overview}/>
    <MistakeChart tallies={report.overview.tallies}/>
    <TraineeTable id={id} trainees={report.trainees}/>
    <LineTable scores={report.by_line} listed={listed}/>
  }
}

// The figures are none until the copy is handed in.
data TraineeRow {
  id: Text,
  name: Text,
  round: Int,
  status: Text,
  caught: Int?,
  missed: Int?,
  false_alarms: Int?,
}

TraineeRow is fields.Fields

fn TraineeRow.new(trainee: Trainee) -> TraineeRow {
  score: Score? = if trainee.progress is :handed_in(found) { found } else { none }
  TraineeRow {
    id: trainee.id,
    name: trainee.name,
    round: trainee.round,
    status: status_of(trainee),
    caught: score?.caught,
    missed: score?.missed,
    false_alarms: score?.false_alarms,
  }
}

fn status_of(trainee: Trainee) -> Text {
  match (trainee.handed_in, trainee.progress) {
    (some(moment), _) => "Handed in {locale.moment_date(moment)}"
    (none, :checking(checked)) => "{checked.done} of {checked.total} lines checked"
    else => "Not started"
  }
}

view TraineeTable(id: Text, trainees: List<Trainee>) {
  live columns = [
    column("name", "Trainee", cell_class: "wrap"),
    column("round", "Round"),
    column("status", "Progress", sortable: false),
    column("caught", "Caught"),
    column("missed", "Missed"),
    column("false_alarms", "False alarms"),
    plain_column("record", "Record"),
  ]
  live rows = trainees.map(trainee => TraineeRow(trainee))
  live table =
    data_table.table(@rows, row => "{row.id} {row.round}", @columns, default_sort: "name")

  <section>
    <h2>"Trainees"</h2>
    <data_table.Table table={@table} label="Trainees" class="trainees">
      view cell(row, field) {
        if field == "name" and row.caught is not none {
          <a
            href={addresses.marked_copy(id, row.id, row.round)}
            aria-label="{row.name}'s round {row.round}"
          >
            {row.name}
          </a>
        } else if field == "record" {
          <a href="/people/{row.id}/record" aria-label="See record of {row.name}">"See record"</a>
        } else {
          "{@table.cell_text(row, field)}"
        }
      }
    </data_table.Table>
    if @table.page_count > 1 { <data_table.Footer table={@table}/> }
  </section>
}

// `share_missed` is a percentage, or none if no copy that has been handed in had this error.
data LineRow {
  number: Int,
  entry: Entry,
  planted: Int,
  missed: Int,
  share_missed: Int?,
  false_alarms: Int,
}

LineRow is fields.Fields

fn LineRow.new(number: Int, entry: Entry, score: Score) -> LineRow {
  planted = score.planted()
  share_missed: Int? = if planted > 0 { percent(score.missed, planted) } else { none }
  LineRow {
    number,
    entry,
    planted,
    missed: score.missed,
    share_missed,
    false_alarms: score.false_alarms,
  }
}

view LineTable(scores: List<Score>, listed: List<KeyedEntry>) {
  live columns = [
    column("number", "Slip"),
    wrapping_column("party", "Particulars"),
    wrapping_column("wrong", "Wrong version"),
    column("planted", "Planted"),
    column("missed", "Missed"),
    column("share_missed", "Share missed"),
    column("false_alarms", "False alarms"),
  ]
  var query = one_page
  live rows = List.filled_by(scores.size, i => LineRow(i + 1, listed[i].entry, scores[i]))
  live table = data_table.table(
    @rows,
    row => "{row.number}",
    @columns,
    @query,
    default_sort: "-share_missed,-missed",
    on.query: @query = value,
  )

  <section>
    <hgroup><h2>"Entry by entry"</h2><p>"Only first rounds are counted."</p></hgroup>
    <data_table.Table table={@table} label="Results for each entry" class="by-line">
      view cell(row, field) {
        match field {
          "party" => "{row.entry.slip.particulars()}"
          "wrong" => <WrongVersion entry={row.entry}/>
          "share_missed" => if row.share_missed is some(share) { <b>"{share}%"</b> }
          else => "{@table.cell_text(row, field)}"
        }
      }
    </data_table.Table>
  </section>
}
