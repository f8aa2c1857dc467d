// A senior clerk's first screen, which has every exercise.
import icons { Icon }
import router
import ../../src/exercises { Listed }
import ./details_forms { NewExerciseDialog }
import ./exercise_actions { StatusBadge }

pub view ExerciseList() {
  live loaded = Server.exercises.list()
  var is_adding = false

  fn load_sample() {
    id = await Server.exercises.load_sample()
    router.push("/exercises/{id}")
  }

  <header>
    <hgroup>
      <h1>"Exercises"</h1>
      <p>"Invented months of warehouse movements, for your trainees to check."</p>
    </hgroup>
    <button on.click={await load_sample()}>"Load the sample month"</button>
    <button class="primary" on.click={@is_adding = true}>
      <Icon name={icons.plus}/>"New exercise"
    </button>
  </header>
  if @is_adding { <NewExerciseDialog on.close={@is_adding = false}/> }

  all = @loaded else return

  if all.is_empty() {
    <div class="empty">
      <Icon name={icons.book_open}/>
      <h2>"No exercises yet"</h2>
      <p>"Write a month of slips, each with a tempting wrong version, or begin from the sample."</p>
    </div>
  }
  <ul class="exercises">
    for listed in all key listed.summary.id { <ExerciseCard listed={listed}/> }
  </ul>
}

view ExerciseCard(listed: Listed) {
  live summary = listed.summary

  <li class="card stack exercise">
    <hgroup>
      <h2><a href="/exercises/{@summary.id}">{@summary.details.title}</a></h2>
      <p>{@summary.details.period.label()}</p>
    </hgroup>
    <div class="row">
      <StatusBadge status={@summary.status}/>
      <small class="muted end">
        "{listed.entries.with_noun("entry", "entries")}"
        if listed.started > 0 { " · {listed.handed_in} of {listed.started} handed in" }
        if listed.later_rounds > 0 {
          ", not counting {listed.later_rounds.with_noun("later round", "later rounds")}"
        }
      </small>
    </div>
  </li>
}
