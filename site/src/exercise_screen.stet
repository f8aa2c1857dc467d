// One exercise, as a senior clerk sees it.
import icons { Icon }
import ../../src/entries
import ../../src/exercises
import ./details_forms { EditDetailsDialog }
import ./entries_table { EntriesTable }
import ./entry_forms { NewEntryDialog }
import ./exercise_actions { ExerciseActions, Readiness, StatusBadge }
import ./figures { litres_text }
import ./layout { Shell }

view ExerciseScreen(id: Text) at "/exercises/{id}" in Shell {
  live summary = await Server.exercises.summary(id)
  live listed = await Server.entries.list(id)
  live details = @summary.details
  var is_editing = false
  var is_adding = false

  <title>{@details.title}</title>
  <header>
    <hgroup>
      <h1>{@details.title} " " <StatusBadge status={@summary.status}/></h1>
      <p>
        "{@details.period.label()} · Opens at {litres_text(@details.opening_balance)} LPA · "
        "{@details.errors_per_copy.with_noun("error", "errors")} in each copy"
      </p>
    </hgroup>
    <ExerciseActions summary={@summary}/>
  </header>
  if not @details.briefing.is_blank() { <p class="briefing">{@details.briefing}</p> }
  if @summary.status is :draft {
    <Readiness details={@details} slips={@listed.map(it => it.entry.slip)}/>
    <div class="row">
      <button on.click={@is_adding = true}><Icon name={icons.plus}/>"Add entries"</button>
      <button class="ghost" on.click={@is_editing = true}>
        <Icon name={icons.pencil}/>"Edit details"
      </button>
    </div>
  }
  <EntriesTable summary={@summary} listed={@listed}/>
  if @is_adding { <NewEntryDialog id={id} on.close={@is_adding = false}/> }
  if @is_editing {
    <EditDetailsDialog id={id} details={@details} on.close={@is_editing = false}/>
  }
}
