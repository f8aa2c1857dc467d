// What a senior clerk does to set up a test. `drafted`, `published` and `published_sample` each
// return a new exercise's id.
import calls { Seen }
import server/scenarios { TestClient }
import ../share/entry { Entry }
import ../share/exercise { Details }
import ./entries
import ./exercises { Summary }
import ./fixtures { four_entries, march }
import ./publishing

pub fn drafted(
  senior: TestClient,
  details: Details = march(),
  written: List<Entry> = four_entries(),
) -> Text {
  id = senior.send(Server.exercises.create(details))
  for entry in written { senior.send(Server.entries.add(id, entry)) }
  id
}

pub fn published(
  senior: TestClient,
  details: Details = march(),
  written: List<Entry> = four_entries(),
) -> Text {
  id = drafted(senior, details, written)
  publish(senior, id)
  id
}

// The sample month, Warehouse No. 2, has 16 entries and plants 4.
pub fn published_sample(senior: TestClient) -> Text {
  id = senior.send(Server.exercises.load_sample())
  publish(senior, id)
  id
}

// This also reopens a closed exercise.
pub fn publish(senior: TestClient, id: Str) {
  senior.send(Server.publishing.open(seen_now(senior, id)))
}

pub fn close_exercise(senior: TestClient, id: Str) {
  senior.send(Server.publishing.close(seen_now(senior, id)))
}

// What a screen that's up to date sends with a decision about the exercise.
pub fn seen_now(senior: TestClient, id: Str) -> Seen<Summary> {
  Seen.of(senior.send(Server.exercises.summary(id)))
}
