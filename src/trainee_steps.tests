// What a trainee does to set up a test, by calling the server as the page would.
import calls { Seen }
import server/scenarios { TestClient }
import ../share/entry { Entry }
import ../share/exercise { Round, Title }
import ../share/marks { Mark }
import ./account { joined, signed_in }
import ./desk
import ./fixtures { march }
import ./senior_steps { published }

// Starts a trainee's copy, and returns the numbers of the lines that differ from their slips.
pub fn started(trainee: TestClient, id: Str, round: Round = 1) -> List<Int> {
  trainee.send(Server.desk.start(id, round: round))
  lines = trainee.send(Server.desk.my_sheet(id, round: round)).lines
  lines.filter(line => line.written != line.slip).map(line => line.number)
}

pub fn mark_line(trainee: TestClient, id: Str, number: Int, mark: Mark, round: Round = 1) {
  seen = Seen.of(marks_now(trainee, id, round: round)[number - 1])
  trainee.send(Server.desk.set_mark(id, number, seen, mark, round: round))
}

pub fn put_right(trainee: TestClient, id: Str, numbers: [Int], round: Round = 1) {
  lines = trainee.send(Server.desk.my_sheet(id, round: round)).lines
  for number in numbers {
    mark_line(trainee, id, number, :corrected(lines[number - 1].slip), round: round)
  }
}

pub fn hand_in_now(trainee: TestClient, id: Str, round: Round = 1) {
  trainee.send(Server.desk.hand_in(id, Seen.of(marks_now(trainee, id, round: round)), round: round))
}

pub fn marks_now(trainee: TestClient, id: Str, round: Round = 1) -> List<Mark> {
  trainee.send(Server.desk.my_sheet(id, round: round)).lines.map(line => line.mark)
}

// Starts a round, catches this many of its errors and hands it in. Returns its planted lines.
pub fn finished(trainee: TestClient, id: Str, round: Round = 1, caught: Size = 0) -> List<Int> {
  planted = started(trainee, id, round: round)
  put_right(trainee, id, planted[..caught], round: round)
  hand_in_now(trainee, id, round: round)
  planted
}

// ## Getting particular lines planted

// Has trainees join and start until one gets these lines planted, as one must, since no two copies
// are alike. `class` keeps their names apart from those of an earlier call.
pub fn trainee_dealt(id: Str, planted: List<Int>, class: Str = "") -> TestClient {
  for name in ["ann", "bo", "cy", "di"] {
    trainee = joined("{name}{class}")
    if started(trainee, id) == planted { return trainee }
  }

  panic("nobody got that copy")
}

// Publishes the exercise again and again, until this trainee starts one that has these lines
// planted. Returns its id.
pub fn exercise_dealt(
  trainee: TestClient,
  title: Title,
  written: [Entry],
  planted: List<Int>,
) -> Text {
  senior = signed_in("admin")
  loop {
    id = published(senior, march(planted.size, title: title), written)
    if started(trainee, id) == planted { return id }
  }
}
