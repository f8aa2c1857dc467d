// How a trainee gets from one round of an exercise to another.
import router
import ../../share/going_again { closed_to_later_rounds, met_nearly_all }
import ../../src/assignments { Assignment }
import ../../src/desk
import ./addresses

pub view GoAgain(assignment: Assignment) {
  fn go_again() {
    (id, next) = (copy assignment.id, assignment.round + 1)
    await Server.desk.start(id, round: next)
    router.push(addresses.ledger(id, next))
  }

  match assignment.next_round {
    :offered => <button
      class="primary"
      aria-label="Go again at {assignment.cover.title}"
      on.click={await go_again()}
    >
      "Go again"
    </button>
    :met_nearly_all => <small class="muted">{met_nearly_all}</small>
    :closed => <small class="muted">{closed_to_later_rounds}</small>
    :unavailable => {}
  }
}

// A link to each of their rounds, apart from the one that's shown.
pub view OtherRounds(assignment: Assignment, shown: Int) {
  if assignment.round > 1 {
    <div class="row other-rounds">
      <span class="muted">"Other rounds:"</span>
      for round in 1..=assignment.round {
        if round != shown {
          <a
            href={addresses.ledger(assignment.id, round)}
            aria-label="Round {round} of {assignment.cover.title}"
          >
            "Round {round}"
          </a>
        }
      }
    </div>
  }
}
