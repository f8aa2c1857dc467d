// One exercise, as a senior clerk sees it.
import icons { Icon }
import widgets/tabs
import ../../share/entry { KeyedEntry }
import ../../share/readiness
import ../../src/entries
import ../../src/exercises { Summary }
import ../../src/reports
import ./details_forms { EditDetailsDialog }
import ./entries_table { EntriesTable }
import ./entry_forms { NewEntryDialog }
import ./exercise_actions { ExerciseActions, Readiness, StatusBadge }
import ./exercise_report { ExerciseReport }
import ./figures { litres_text }
import ./layout { Shell }

table Tab | label: Str {
  results | "Results"
  entries | "Entries"
}

view ExerciseScreen(id: Text, edit show: Tab = :results) at "/exercises/{id}" in Shell {
  live summary = await Server.exercises.summary(id)
  live listed = await Server.entries.list(id)
  live report = await Server.reports.of_exercise(id)
  live details = @summary.details

  <title>{@details.title}</title>
  <header>
    <hgroup>
      <h1>{@details.title} " " <StatusBadge status={@summary.status}/></h1>
      <p>
        "{@details.period.label()} · Opening balance {litres_text(@details.opening_balance)} LPA · "
        "{@details.errors_per_copy.with_noun("error", "errors")} in each copy"
      </p>
    </hgroup>
    <ExerciseActions summary={@summary} has_copies={not @report.trainees.is_empty()}/>
  </header>
  if not @details.briefing.is_blank() { <p class="briefing">{@details.briefing}</p> }
  if @summary.status is :draft {
    <DraftEditor summary={@summary} listed={@listed}/>
  } else {
    if @report.trainees.size == readiness.different_copies(@listed.size, @details.errors_per_copy) {
      <p class="alert warning">
        "Every different copy has been taken. For more trainees, duplicate this exercise."
      </p>
    }
    <tabs.Tabs
      id="exercise"
      aria-label="What to show"
      items={Tab.all}
      selected={@show}
      on.select={@show = value}
    >
      view label(tab) { {tab.label} }
    </tabs.Tabs>
    <tabs.Panel id="exercise" class="stack report">
      match @show {
        :results => <ExerciseReport id={id} report={@report} listed={@listed}/>
        :entries => <EntriesTable summary={@summary} listed={@listed}/>
      }
    </tabs.Panel>
  }
}

view DraftEditor(summary: Summary, listed: List<KeyedEntry>) {
  var is_editing = false
  var is_adding = false

  <Readiness details={summary.details} entries={listed.map(it => it.entry)}/>
  <div class="row">
    <button on.click={@is_adding = true}><Icon name={icons.plus}/>"Add entries"</button>
    <button class="ghost" on.click={@is_editing = true}>
      <Icon name={icons.pencil}/>"Edit details"
    </button>
  </div>
  <EntriesTable summary={summary} listed={listed}/>
  if @is_adding {
    <NewEntryDialog id={summary.id} on.close={@is_adding = false}/>
  }
  if @is_editing {
    <EditDetailsDialog id={summary.id} details={summary.details} on.close={@is_editing = false}/>
  }
}
