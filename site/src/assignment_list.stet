// A trainee's first screen.
import icons { Icon }
import ../../src/assignments { Assignment }
import ./addresses
import ./round_controls { GoAgain, OtherRounds, start_round }
import ./welcome { HowItWorks }

pub view AssignmentList() {
  live listed = Server.assignments.mine()

  <hgroup>
    <h1>"Your exercises"</h1>
    <p>"Check each ledger against its slips. Your copy has its own set of planted errors."</p>
  </hgroup>

  mine = @listed else return

  if mine.is_empty() {
    <div class="empty">
      <Icon name={icons.book_open}/>
      <h2>"Nothing to check yet"</h2>
      <p>"An exercise will appear here when a senior clerk publishes one."</p>
    </div>
  }
  <ul class="exercises">
    for assignment in mine { <AssignmentCard assignment={assignment}/> }
  </ul>
  <HowItWorks/>
}

view AssignmentCard(assignment: Assignment) {
  live title = assignment.cover.title
  live address = addresses.ledger(assignment.id, assignment.round)

  <li class="card stack exercise">
    <hgroup>
      <h2>{@title}</h2>
      <p>
        {assignment.cover.period.label()}
        if assignment.progress is not :not_started { " · Round {assignment.round}" }
      </p>
    </hgroup>
    <div class="row">
      match assignment.progress {
        :not_started => {
          <span class="badge primary">"New"</span>
          <button
            class="primary end"
            aria-label="Start {@title}"
            on.click={await start_round(assignment.id, 1)}
          >
            "Start"
          </button>
        }
        :checking(checked) => {
          <span class="badge warning">"{checked.done} of {checked.total} lines checked"</span>
          <a class="button end" href={@address} aria-label="Continue {@title}">"Continue"</a>
        }
        :handed_in(score) => {
          <span class="badge" class.success={score.missed + score.false_alarms == 0}>
            "Caught {score.caught} of {score.planted()}"
            if score.false_alarms > 0 {
              ", with {score.false_alarms.with_noun("false alarm", "false alarms")}"
            }
          </span>
          <a class="button end" href={@address} aria-label="See result of {@title}">"See result"</a>
        }
      }
    </div>
    <OtherRounds assignment={assignment} shown={assignment.round}/>
    <GoAgain assignment={assignment}/>
  </li>
}
