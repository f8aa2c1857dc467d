// Two trainees get ledgers that read the same. One's only error is on line 1, and the other's are
// on all of the rest, so a correction that's right for one is wrong for the other. They do the same
// things, and nothing that they're sent or shown may differ, apart from what the slips say.
// `two_worlds` can't test this, since it allows no difference at all.
import test_tabs { BrowserTab, css }
import server/scenarios { Reply, TestClient }
import ../share/entry { Changes, Entry }
import ./account { joined, signed_in }
import ./fixtures { march, slip }
import ./main { play }
import ./records
import ./reminders
import ./senior_steps { close_exercise, published }
import ./trainee_steps { mark_line, marks_now, trainee_dealt }

with scenarios

// Between them, these get each part of a movement wrong.
const originals = [
  Entry { slip: slip(2, :receipt, 1250, 60), changes: Changes { litres: 1520 }, lesson: "A note" },
  Entry { slip: slip(9, :removal, 400, 50), changes: Changes { direction: :receipt } },
  Entry {
    slip: slip(16, :receipt, 200, 70),
    changes: Changes { party: "Spirit store", lot: "C-61" },
  },
  Entry { slip: slip(31, :removal, 100, 50), changes: Changes { day: 30, strength: 56 } },
]

fn swapped(entry: Entry) -> Entry {
  Entry { slip: entry.wrong(), changes: Changes.between(entry.wrong(), entry.slip) }
}

data Twin { trainee: TestClient, id: Text }

// Whichever lines are planted, the ledger reads as the wrong versions of `originals`.
fn Twin.new(planted: List<Int>) -> Twin {
  written = List.filled_by(originals.size, i => {
    if planted.has(i + 1) { originals[i] } else { swapped(originals[i]) }
  })

  senior = signed_in("admin")
  id = published(senior, march(planted.size), written)
  trainee = trainee_dealt(id, planted, class: "{planted.size}")
  close_exercise(senior, id)
  Twin { trainee, id }
}

// `observe` returns all that a twin could notice.
fn expect_alike<E>(observe: fn(Twin) -> List<Text> fails E) {
  play(() => {
    (first, second) = (observe(Twin([1])), observe(Twin([2, 3, 4])))
    for i in 0..min(first.size, second.size) { expect first[i] == second[i] }
    expect first.size == second.size
  })
}

// ## Replies

fn Twin.text_of(self, reply: Reply) -> Text { "{reply.status()} {reply.body.replace(@id, "ID")}" }

fn Twin.read_everything(self) -> List<Text> {
  sent = @trainee.post_call(Server.desk.my_sheet(@id))
  var without_slips = @text_of(sent)
  for i in 0..4 {
    without_slips = without_slips.replace("\"slip\":{sent.json_at("lines.{i}.slip")}", "")
  }

  [
    without_slips,
    @text_of(@trainee.post_call(Server.assignments.mine())),
    @text_of(@trainee.post_call(Server.records.mine())),
    @text_of(@trainee.post_call(Server.reminders.mine(@id))),
    @text_of(@trainee.post_call(Server.reviews.mine(@id))),
    @text_of(@trainee.post_call(Server.desk.start(@id))),
    @text_of(@trainee.post_call(Server.desk.start(@id, round: 2))),
  ]
}

test "no reply or refusal singles out a planted line, or tells a right correction from a wrong one" {
  expect_alike(twin => {
    Twin { trainee, id } = twin
    var noticed = twin.read_everything()
    for i, entry in originals {
      corrections = [entry.wrong(), Movement { ..entry.slip, litres: 7 }, entry.slip]
      var marks: List<Mark> = corrections.map(it => Mark.corrected(it))
      for mark in marks + [Mark.ticked, :unchecked, :flagged] {
        marking = Server.desk.set_mark(id, i + 1, Seen.of(marks_now(trainee, id)[i]), mark)

        // The second time, it comes from a screen that's behind.
        for _ in 0..2 { noticed.push(twin.text_of(trainee.post_call(marking))) }
        noticed += twin.read_everything()
      }

      for correction in corrections {
        was = marks_now(trainee, id)[i].correction() else entry.wrong()
        correcting = Server.desk.correct(id, i + 1, Edit.of(was, correction))
        for _ in 0..2 { noticed.push(twin.text_of(trainee.post_call(correcting))) }
        noticed += twin.read_everything()
      }
    }

    // One hands in a perfect copy, and the other has everything wrong.
    for number in 2..=4 { mark_line(trainee, id, number, :unchecked) }
    handing_in = Server.desk.hand_in(id, Seen.of(marks_now(trainee, id)))
    noticed.push(twin.text_of(trainee.post_call(handing_in)))

    // Only now do they learn that they were different.
    score = trainee.send(Server.reviews.mine(id)).score
    expect (score.caught, score.missed, score.false_alarms) is (1, 0, 0) | (0, 3, 1)
    noticed
  })
}

// If this fails for a new export, give that a proof in secrecy.stet and a call in the test above.
test "a trainee can call nothing else, apart from what's for accounts" {
  play(() => {
    ann = joined("ann")
    var allowed = List<Text>()
    for (_, path) in scenarios.served_routes() {
      name = path.strip_prefix("/_calls/") else continue
      if name.cut('/').0 is "account" | "reset" | "session" | "sign_out" | "live" { continue }
      if ann.post(path, `{}`).status() != 403 { allowed.push(name) }
    }

    expect allowed.sorted() == [
      "assignments/mine", "desk/correct", "desk/hand_in", "desk/my_sheet", "desk/set_mark",
      "desk/start", "records/mine", "reminders/mine", "reviews/mine",
    ]
  })
}

// ## The page

// The classes of each element under this one, since any of those could make a line stand out.
fn classes_under(tab: BrowserTab, parent: Str) -> List<Text> {
  var found = List<Text>()
  if tab.count(css("{parent} [class]")) == 0 { return found }
  for number in 1..=tab.count(css("{parent} > *")) {
    child: Text = "{parent} > :nth-child({number})"
    found.push("{child} {tab.attribute(css(child), "class") else ""}")
    found += classes_under(tab, child)
  }

  found
}

const other_signs = ["*", "[style]", "[title]", "[data-tip]", "[aria-label]", "[aria-invalid]"]

// All that the page shows, apart from the trainee's name and the exact words of a slip.
fn Twin.look_at(self, tab: BrowserTab) -> List<Text> {
  var shown = tab.screen().replace(@id, "ID")
  for line in @trainee.send(Server.desk.my_sheet(@id)).lines {
    shown = shown.replace(slip_text(line.number, line.slip), "SLIP")
  }

  rows = shown.lines().filter(row => not row.contains("[Your account")).map(row => Text(row))
  counts = other_signs.map(sign => Text("{sign} {tab.count(css("body {sign}"))}"))
  rows + counts + classes_under(tab, "main") + [tab.title()]
}

fn slip_text(number: Int, movement: Movement) -> Text {
  Movement { day, direction, party, lot, litres, strength } = movement
  (kind, whom) = if direction is :receipt {
    ("Receipt", "Received from")
  } else {
    ("Removal", "Sent to")
  }

  "{kind} slip No. 00{number} Date {day} March 2026 {whom} {party} Cask or lot {lot} "
    + "Bulk litres {litres} Strength {strength}% vol"
}

test "no part of the page singles out a planted line, or tells a right correction from a wrong one"
    with test_tabs {
  set_time_limit(5m)
  expect_alike(twin => {
    tab = twin.trainee.open_tab("/")
    var noticed = twin.look_at(tab)
    tab.click("Continue Bond 1")
    for i, entry in originals {
      for step in ["Line {i + 1}", "Flag this line"] {
        tab.click(step)
        noticed += twin.look_at(tab)
      }

      for part in entry.slip.differences_for_planting(entry.wrong()) {
        tab.type(part.label, entry.slip.text_of(part))
      }

      // After line 1, the first twin has no errors left, and the second still has three.
      for step in ["Save correction", "Line {i + 1}", "Hand in", "Keep checking"] {
        noticed += twin.look_at(tab)
        tab.click(step)
      }
    }

    for screen in ["Exercises", "My record"] {
      tab.click(screen)
      noticed += twin.look_at(tab)
    }

    noticed
  })
}
