// Missed before: which errors a trainee is reminded of, and the panel that shows them.
import calls { Edit }
import test_tabs { BrowserTab, css }
import server/scenarios { TestClient, kill, wait }
import ../share/entry { Changes, Entry }
import ../share/exercise { Details, ErrorCount, Title }
import ./account { joined, signed_in }
import ./desk
import ./entries
import ./exercises { Summary }
import ./fixtures { march, misspelt, slip, wrong_name, wrong_strength }
import ./main { play }
import ./page_reading { row_texts }
import ./reviews
import ./senior_steps { drafted, publish, published, published_sample, seen_now }
import ./trainee_steps {
  exercise_dealt, finished, hand_in_now, mark_line, marks_now, put_right, started,
}

with scenarios, test_tabs

const cask_store = [
  Entry {
    slip: slip(1, :receipt, 1260, 60),
    changes: Changes { litres: 1620 },
    lesson: "Read the figure aloud.",
  },
  Entry { slip: slip(2, :receipt, 200, 60), changes: Changes { litres: 20 }, lesson: "Cask two" },
  Entry { slip: slip(3, :receipt, 300, 60), changes: wrong_strength, lesson: "Cask three" },
  Entry { slip: slip(4, :receipt, 400, 60), changes: wrong_strength, lesson: "Cask four" },
  Entry { slip: slip(5, :receipt, 500, 60), changes: wrong_name, lesson: "Cask five" },
]

const dispatch_bay = [
  Entry { slip: slip(11, :removal, 10, 50), changes: wrong_name, lesson: "Bay one" },
  Entry { slip: slip(12, :removal, 20, 50), changes: wrong_name, lesson: "Bay two" },
  Entry { slip: slip(13, :removal, 30, 50), changes: wrong_strength, lesson: "Bay three" },
  Entry { slip: slip(14, :removal, 40, 50), changes: wrong_name, lesson: "Bay four" },
  Entry { slip: slip(15, :removal, 50, 50), changes: wrong_name, lesson: "Bay five" },
  Entry { slip: slip(16, :removal, 60, 50), changes: Changes { day: 17, lot: "C-61" } },
]

fn published_casks(senior: TestClient, errors: ErrorCount) -> Text {
  published(senior, march(errors, title: "Cask store"), cask_store)
}

fn published_bay(senior: TestClient, errors: ErrorCount) -> Text {
  published(senior, march(errors, title: "Dispatch bay"), dispatch_bay)
}

// Starts this round if need be. Returns the title, round and line of each reminder beside it.
fn reminded(trainee: TestClient, id: Str, round: Round = 1) -> List<(Text, Int, Int)> {
  _ = started(trainee, id, round: round)
  trainee.send(Server.reminders.mine(id, round: round)).map(it => (it.title, it.round, it.number))
}

test "reminders go by when each round was handed in, and then by line, and stop at three" {
  play(() => {
    (senior, ann) = (signed_in("admin"), joined("ann"))
    (casks, bay) = (published_casks(senior, 2), published_bay(senior, 1))
    sample = published_sample(senior)
    expect reminded(ann, sample) == []

    in_casks = started(ann, casks)
    first = finished(ann, bay)[0]
    wait(1h)
    hand_in_now(ann, casks)
    expect reminded(ann, sample) == [
      ("Cask store", 1, in_casks[0]),
      ("Cask store", 1, in_casks[1]),
      ("Dispatch bay", 1, first),
    ]

    wait(1h)
    second = finished(ann, bay, round: 2)[0]
    _ = finished(ann, bay, round: 3, caught: 1)
    expect reminded(ann, sample) == [
      ("Dispatch bay", 2, second),
      ("Cask store", 1, in_casks[0]),
      ("Cask store", 1, in_casks[1]),
    ]
  })
}

test "a flag with no correction is a miss, but another trainee's miss and an unfinished one aren't" {
  play(() => {
    (senior, ann, bob) = (signed_in("admin"), joined("ann"), joined("bob"))
    (casks, sample) = (published_casks(senior, 2), published_sample(senior))
    _ = finished(bob, casks)
    planted = started(ann, casks)
    put_right(ann, casks, planted[..1])
    mark_line(ann, casks, planted[1], :flagged)
    expect ann.send(Server.reminders.mine(sample)) fails e and e.kind is :not_found
    expect reminded(ann, sample) == []

    hand_in_now(ann, casks)
    _ = started(ann, casks, round: 2)
    expect reminded(ann, sample) == [("Cask store", 1, planted[1])]
  })
}

test "a later round has no reminder of a line that was met in it, and older misses fill the gap" {
  play(() => {
    (senior, ann) = (signed_in("admin"), joined("ann"))
    sample = published_sample(senior)
    older = finished(ann, published_casks(senior, 1))[0]
    _ = finished(ann, sample)
    expect reminded(ann, sample, round: 2) == [("Cask store", 1, older)]
  })
}

test "a month typed afresh has no reminder of one of its own slips, planted or not" {
  play(() => {
    ann = joined("ann")
    hand_in_now(ann, exercise_dealt(ann, "Cask store", cask_store[..3], [1, 2]))

    // This keeps the first entry, with its cask mark retyped, and drops the second.
    retyped = Entry { ..cask_store[0], slip: Movement { ..cask_store[0].slip, lot: "c\u{2011}1" } }
    mended = exercise_dealt(ann, "Mended", [retyped, cask_store[2]], [each(1, 2)])
    expect reminded(ann, mended) == [("Cask store", 1, 2)]
  })
}

// ## The panel

const panel = css(".missed-before")
const heading = css(".missed-before summary")

fn sample_started_by(trainee: TestClient) -> BrowserTab {
  tab = trainee.open_tab("/")
  tab.click("Start Warehouse No. 2")
  expect tab.is_visible("Hand in")
  tab
}

// Each line of each reminder, which only shows once the panel is open.
fn shown(tab: BrowserTab) -> List<Text> { tab.texts(css(".reminder > *")) }

test "there's no panel with nothing handed in, or with only catches and a false alarm" {
  play(() => {
    (senior, ann, bob) = (signed_in("admin"), joined("ann"), joined("bob"))
    _ = published_sample(senior)
    expect sample_started_by(ann).count(panel) == 0

    casks = published_casks(senior, 1)
    mark_line(bob, casks, if started(bob, casks) == [1] { 2 } else { 1 }, :flagged)
    _ = finished(bob, casks, caught: 1)
    expect bob.send(Server.reviews.mine(casks)).score.false_alarms == 1
    expect sample_started_by(bob).count(panel) == 0
  })
}

test "the panel starts folded, opens on a reminder, and links to a result that has no panel" {
  play(() => {
    (ann, sample) = (joined("ann"), published_sample(signed_in("admin")))
    casks = exercise_dealt(ann, "Cask store", cask_store[..2], [1])
    mark_line(ann, casks, 1, :ticked)
    hand_in_now(ann, casks)
    tab = sample_started_by(ann)
    expect tab.texts(heading) == ["Missed before 1"] and shown(tab) == []

    tab.click(heading)
    expect shown(tab) == [
      "Swapped digits",
      "Bulk litres: the ledger had 1620.00, but the slip says 1260.00.",
      "Read the figure aloud.",
      "Cask store, round 1",
    ]
    tab.click("Cask store, round 1")
    expect tab.address() == "/ledgers/{casks}" and tab.is_visible("Line 1: Swapped digits")
    expect tab.count(panel) == 0
    expect sample_started_by(joined("bob")).count(panel) == 0

    // Nor has the result of a copy that had the panel until it was handed in.
    tab.visit("/ledgers/{sample}")
    for step in ["Hand in", "Hand it in"] { tab.click(step) }
    expect tab.is_visible("Handed in") and tab.count(panel) == 0
  })
}

test "the panel has the latest three, worded as on their results" {
  set_time_limit(2m)
  play(() => {
    ann = joined("ann")
    _ = published_sample(signed_in("admin"))
    hand_in_now(ann, exercise_dealt(ann, "Cask store", cask_store, [2, 5]))
    bay = exercise_dealt(ann, "Dispatch bay", dispatch_bay, [1, 3, 6])
    put_right(ann, bay, [1])
    mark_line(ann, bay, 3, :corrected(Movement { ..dispatch_bay[2].slip, strength: 51 }))
    hand_in_now(ann, bay)

    tab = sample_started_by(ann)
    expect tab.texts(heading) == ["Missed before 3"]
    tab.click(heading)
    line_six: List<Text> = [
      "Day: the ledger had 17, but the slip says 16.",
      "Cask or lot: the ledger had C-61, but the slip says C-16.",
      "When you find one fault, check the rest of the line too.",
    ]
    expect tab.texts(css(".reminder h3"))
      == ["Wrong strength", "Several at once", "Slipped decimal"]
    expect tab.texts(css(".reminder a"))
      == ["Dispatch bay, round 1", "Dispatch bay, round 1", "Cask store, round 1"]
    expect tab.texts(css(".reminder:nth-child(1) p"))
      == ["Strength (%): the ledger had 56.0, but the slip says 50.0.", "Bay three"]
    expect tab.texts(css(".reminder:nth-child(2) p")) == line_six
    expect tab.texts(css(".reminder:nth-child(3) p"))
      == ["Bulk litres: the ledger had 20.00, but the slip says 200.00.", "Cask two"]

    tab.click(css(".reminder:nth-child(2) a"))
    expect tab.texts(css(".overlooked p")) == line_six
  })
}

test "a miss in round 2 of an exercise that has since closed links to that round's result" {
  play(() => {
    (senior, ann) = (signed_in("admin"), joined("ann"))
    (casks, _) = (published_casks(senior, 2), published_sample(senior))
    _ = finished(ann, casks, caught: 2)
    missed = finished(ann, casks, round: 2, caught: 1)[1]
    senior.open_tab("/exercises/{casks}").click("Close exercise")
    expect senior.send(Server.exercises.summary(casks)).status is :closed

    tab = sample_started_by(ann)
    tab.click(heading)
    expect tab.texts(css(".reminder .lesson")) == [cask_store[missed - 1].lesson]
    tab.click("Cask store, round 2")
    expect tab.address() == "/ledgers/{casks}/rounds/2" and tab.is_visible("Handed in")
  })
}

test "a round joins the panel only once it's handed in, and the copy beside it stays as it was" {
  play(() => {
    (senior, ann) = (signed_in("admin"), joined("ann"))
    _ = finished(ann, published_casks(senior, 1))
    (sample, bay) = (published_sample(senior), published_bay(senior, 3))
    _ = started(ann, bay)
    for number in 1..=6 { mark_line(ann, bay, number, :ticked) }
    tab = sample_started_by(ann)
    for step in ["It agrees", "Flag this line"] { tab.click(step) }
    (rows, sheet) = (row_texts(tab, "ledger"), ann.send(Server.desk.my_sheet(sample)))
    tab.click(heading)
    expect tab.texts(css(".reminder a")) == ["Cask store, round 1"]

    hand_in_now(ann, bay)
    tab.reload()
    tab.click(heading)
    expect tab.texts(css(".reminder a")) == List.filled(3, Text("Dispatch bay, round 1"))
    expect row_texts(tab, "ledger") == rows and ann.send(Server.desk.my_sheet(sample)) == sheet
  })
}

test "the panel stays open through a bad connection, and is only read when its screen opens" {
  play(() => {
    (senior, ann) = (signed_in("admin"), joined("ann"))
    (casks, sample) = (published_casks(senior, 1), published_sample(senior))
    _ = finished(ann, casks)
    tab = sample_started_by(ann)
    tab.click(heading)
    tab.set_network(each(:offline, :lost_reply(1)))
    tab.press("t")
    wait(10s)
    tab.set_network(:ok)
    _ = finished(ann, casks, round: 2)
    wait(1m)
    expect marks_now(ann, sample)[0] is :ticked
    expect tab.texts(css(".reminder a")) == ["Cask store, round 1"]

    tab.click("Exercises")
    tab.set_network(:lost_reply(1), only: "reminders")
    tab.click("Continue Warehouse No. 2")
    wait(45s)
    tab.click(heading)
    expect tab.texts(css(".reminder a")) == ["Cask store, round 2", "Cask store, round 1"]
  })
}

test "each copy has a panel of its own, with nothing from its own exercise" {
  play(() => {
    (senior, ann) = (signed_in("admin"), joined("ann"))
    (casks, sample) = (published_casks(senior, 1), published_sample(senior))
    _ = (finished(ann, casks), finished(ann, sample))
    _ = (started(ann, casks, round: 2), started(ann, sample, round: 2))
    tab = ann.open_tab("/ledgers/{sample}/rounds/2")
    tab.click(heading)
    for step in ["Cask store, round 1", "Round 2 of Cask store"] { tab.click(step) }
    expect tab.address() == "/ledgers/{casks}/rounds/2" and shown(tab) == []
    tab.click(heading)
    expect tab.texts(css(".reminder a")) == List.filled(3, Text("Warehouse No. 2, round 1"))
  })
}

test "on a phone the panel is below the ledger, stays open, and its link loses no typing" {
  set_time_limit(2m)
  play(() => {
    (senior, ann) = (signed_in("admin"), joined("ann"))
    sample = published_sample(senior)

    // The second time, it has the longest words that an exercise can.
    longest = Entry {
      slip: cask_store[0].slip,
      changes: Changes { party: "W".repeat(50) },
      lesson: "W".repeat(300),
    }

    (title, entry): (Title, Entry) = each(("Cask store", cask_store[0]), ("W".repeat(80), longest))
    _ = finished(ann, published(senior, march(1, title: title), [entry, entry]))
    tab = sample_started_by(ann)
    tab.resize(390, 800)
    tab.click(heading)
    (slip_box, ledger, below) =
      (tab.bounding_box(css("aside")), tab.bounding_box(css(".book")), tab.bounding_box(panel))
    expect slip_box.y + slip_box.height <= ledger.y and ledger.y + ledger.height <= below.y
    expect not tab.overflows_horizontally(css("html"))

    for step in ["It agrees", "Next slip", "Flag this line"] {
      tab.click(step)
      expect tab.is_visible("{title}, round 1")
    }

    expect marks_now(ann, sample)[..3] == [:ticked, :unchecked, :flagged]
    tab.type("Day", "7")
    tab.click("{title}, round 1")
    expect tab.is_visible("Handed in")
    tab.back()
    expect tab.is_visible("What should line 3 say?") and tab.value("Day") == "7"
  })
}

// ## Duplicates

// Changes every slip of a draft, and publishes it.
fn publish_edited(senior: TestClient, id: Str, edited: fn(Movement) -> Movement) {
  for listed in senior.send(Server.entries.list(id)) {
    entry = Entry { ..listed.entry, slip: edited(listed.entry.slip) }
    _ = senior.send(Server.entries.update(id, listed.id, Edit.of(listed.entry, entry)))
  }

  publish(senior, id)
}

// Gives each slip a cask mark that no other has, so that no reminder is left out for its slip.
fn publish_with_own_marks(senior: TestClient, id: Str) {
  publish_edited(senior, id, it => Movement { ..it, lot: "{id}/{it.day}" })
}

fn panel_links(trainee: TestClient, id: Str) -> List<Text> {
  _ = started(trainee, id)
  tab = trainee.open_tab("/ledgers/{id}")
  expect tab.is_visible("Hand in")
  if tab.count(panel) == 0 { return [] }
  tab.click(heading)
  tab.texts(css(".reminder a"))
}

test "a mended duplicate has no reminder from its original, and older misses fill the gap" {
  play(() => {
    (senior, ann, bob) = (signed_in("admin"), joined("ann"), joined("bob"))
    casks = published(senior, march(2, title: "Cask store"), misspelt())
    bay = published_bay(senior, 1)
    _ = (finished(ann, bay), finished(ann, casks), finished(bob, casks))
    mended = senior.send(Server.exercises.duplicate(casks))
    publish_edited(senior, mended, it => Movement { ..it, party: "Still house" })

    expect panel_links(ann, mended) == ["Dispatch bay, round 1"]
    expect panel_links(bob, mended) == []
    expect panel_links(ann, published_sample(senior))
      == ["Cask store, round 1", "Cask store, round 1", "Dispatch bay, round 1"]
  })
}

test "duplicates stay linked in each direction, through a deleted draft and a restart" {
  play(() => {
    (senior, ann) = (signed_in("admin"), joined("ann"))
    (casks, sample) =
      (published(senior, march(2, title: "Cask store"), misspelt()), published_sample(senior))
    b = senior.send(Server.exercises.duplicate(casks))
    c = senior.send(Server.exercises.duplicate(b))
    senior.send(Server.exercises.delete(seen_now(senior, b)))
    d = senior.send(Server.exercises.duplicate(casks))
    for id in [c, d] { publish_with_own_marks(senior, id) }
    _ = finished(ann, c)
    if each(false, true) {
      kill()
      scenarios.start([])
    }

    expect panel_links(ann, casks) == [] and panel_links(ann, d) == []
    expect panel_links(ann, sample) == List.filled(2, Text("Cask store (copy) (copy), round 1"))
  })
}

// A step's number picks one of the drafts that there are by then.
type Pick = Int where 0 <= it <= 3
type Authoring = type_afresh | duplicate(Pick) | rename(Pick) | delete(Pick)
type History = List<Authoring> where it.size <= 7

// Every exercise that can be reached from this one along the links, whichever way they point.
fn reached_from(id: Str, links: [(Text, Text)]) -> Set<Text> {
  var reached = Set.of([Text(id)])
  for _ in links {
    for (a, b) in links {
      if reached.has(a) { reached.add(b) }
      if reached.has(b) { reached.add(a) }
    }
  }

  reached
}

fn expect_reminders_from_unlinked(history: [Authoring]) {
  play(() => {
    (senior, ann) = (signed_in("admin"), joined("ann"))
    var ids = List<Text>(), links = List<(Text, Text)>()
    for step in history {
      match step {
        :duplicate(pick) if ids.size > 0 => {
          original = copy ids[pick % ids.size]
          id = senior.send(Server.exercises.duplicate(original))
          links.push((original, id))
          ids.push(id)
        }
        :rename(pick) if ids.size > 0 => {
          Summary { id, details, .. } = senior.send(Server.exercises.summary(ids[pick % ids.size]))
          renamed = Details { ..details, title: "Renamed" }
          _ = senior.send(Server.exercises.update(id, Edit.of(details, renamed)))
        }
        :delete(pick) if ids.size > 0 => {
          senior.send(Server.exercises.delete(seen_now(senior, ids.remove(pick % ids.size))))
        }
        else => ids.push(drafted(senior, march(1)))
      }
    }

    for id in ids {
      publish_with_own_marks(senior, id)
      _ = finished(ann, id)
    }

    for id in ids {
      linked = reached_from(id, links)
      var wanted = ids.reversed().filter(other => not linked.has(other))
      wanted.truncate(3)
      _ = started(ann, id, round: 2)
      expect ann.send(Server.reminders.mine(id, round: 2)).map(it => it.id) == wanted
    }
  })
}

test "reminders come from just the exercises that no chain of duplicating leads to" (
  history: History,
) {
  set_time_limit(2m)
  expect_reminders_from_unlinked(history)
}

test "duplicates stay linked when their original is deleted, or one of them is renamed" {
  last: Authoring = each(:delete(0), :rename(2))
  expect_reminders_from_unlinked([:type_afresh, :type_afresh, :duplicate(0), :duplicate(0), last])
}
