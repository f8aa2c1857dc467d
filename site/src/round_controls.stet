// How a trainee starts a round of an exercise, and gets from one to another.
import router
import ../../share/exercise { Round }
import ../../share/going_again { closed_to_later_rounds, met_nearly_all }
import ../../src/assignments { Assignment }
import ../../src/desk
import ./addresses

// Deals the round if it's new, and goes to its ledger.
pub fn start_round(take id: Text, round: Round) {
  await Server.desk.start(id, round: round)
  router.push(addresses.ledger(id, round))
}

pub view GoAgain(assignment: Assignment) {
  match assignment.next_round {
    :offered => <button
      class="primary"
      aria-label="Go again at {assignment.cover.title}"
      on.click={await start_round(assignment.id, assignment.round + 1)}
    >
      "Go again"
    </button>
    :met_nearly_all => <small class="muted">{met_nearly_all}</small>
    :closed => <small class="muted">{closed_to_later_rounds}</small>
    :unavailable => {}
  }
}

// A link to each of their rounds, apart from the one that's shown.
pub view OtherRounds(assignment: Assignment, shown: Int) {
  if assignment.round > 1 {
    <div class="row other-rounds">
      <span class="muted">"Other rounds:"</span>
      for round in 1..=assignment.round {
        if round != shown {
          <a
            href={addresses.ledger(assignment.id, round)}
            aria-label="Round {round} of {assignment.cover.title}"
          >
            "Round {round}"
          </a>
        }
      }
    </div>
  }
}
