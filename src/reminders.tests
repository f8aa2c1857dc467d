// Missed before: which errors a trainee is reminded of.
import server/scenarios { TestClient, wait }
import ../share/entry { Changes, Entry }
import ../share/exercise { Details, ErrorCount, Title }
import ./account { joined, signed_in }
import ./desk { finished, hand_in_now, mark_line, put_right, started }
import ./entries
import ./exercises
import ./fixtures { march, published_sample, seen_now, slip, wrong_name, wrong_strength }
import ./main { play }
import ./publishing

with scenarios

const cask_store = [
  Entry {
    slip: slip(1, :receipt, 1260, 60),
    changes: Changes { litres: 1620 },
    lesson: "Read the figure aloud.",
  },
  Entry { slip: slip(2, :receipt, 200, 60), changes: Changes { litres: 20 }, lesson: "Cask two" },
  Entry { slip: slip(3, :receipt, 300, 60), changes: wrong_strength, lesson: "Cask three" },
  Entry { slip: slip(4, :receipt, 400, 60), changes: wrong_strength, lesson: "Cask four" },
  Entry { slip: slip(5, :receipt, 500, 60), changes: wrong_name, lesson: "Cask five" },
]

const dispatch_bay = [
  Entry { slip: slip(11, :removal, 10, 50), changes: wrong_name, lesson: "Bay one" },
  Entry { slip: slip(12, :removal, 20, 50), changes: wrong_name, lesson: "Bay two" },
  Entry { slip: slip(13, :removal, 30, 50), changes: wrong_strength, lesson: "Bay three" },
  Entry { slip: slip(14, :removal, 40, 50), changes: wrong_name, lesson: "Bay four" },
  Entry { slip: slip(15, :removal, 50, 50), changes: wrong_name, lesson: "Bay five" },
  Entry { slip: slip(16, :removal, 60, 50), changes: Changes { day: 17, lot: "C-61" } },
]

fn opened(senior: TestClient, title: Title, written: [Entry], errors: ErrorCount) -> Text {
  id = senior.send(Server.exercises.create(Details { ..march(errors), title }))
  for entry in written { senior.send(Server.entries.add(id, entry)) }
  senior.send(Server.publishing.open(seen_now(senior, id)))
  id
}

// Copies are dealt at random, so the trainee starts exercises until one has these lines planted.
fn dealt_to(trainee: TestClient, title: Title, written: [Entry], planted: List<Int>) -> Text {
  senior = signed_in("admin")
  loop {
    id = opened(senior, title, written, planted.size)
    if started(trainee, id) == planted { return id }
  }
}

// Starts this round if need be. Returns the title, round and line of each reminder beside it.
fn reminded(trainee: TestClient, id: Str, round: Round = 1) -> List<(Text, Int, Int)> {
  _ = started(trainee, id, round: round)
  trainee.send(Server.reminders.mine(id, round: round)).map(it => (it.title, it.round, it.number))
}

test "reminders go by when each round was handed in, and then by line, and stop at three" {
  play(() => {
    (senior, ann) = (signed_in("admin"), joined("ann"))
    (casks, bay) =
      (opened(senior, "Cask store", cask_store, 2), opened(senior, "Dispatch bay", dispatch_bay, 1))
    sample = published_sample(senior)
    expect reminded(ann, sample) == []

    in_casks = started(ann, casks)
    first = finished(ann, bay)[0]
    wait(1h)
    hand_in_now(ann, casks)
    expect reminded(ann, sample) == [
      ("Cask store", 1, in_casks[0]),
      ("Cask store", 1, in_casks[1]),
      ("Dispatch bay", 1, first),
    ]

    wait(1h)
    second = finished(ann, bay, round: 2)[0]
    _ = finished(ann, bay, round: 3, caught: 1)
    expect reminded(ann, sample) == [
      ("Dispatch bay", 2, second),
      ("Cask store", 1, in_casks[0]),
      ("Cask store", 1, in_casks[1]),
    ]
  })
}

test "a flag with no correction is a miss, but another trainee's miss and an unfinished one aren't" {
  play(() => {
    (senior, ann, bob) = (signed_in("admin"), joined("ann"), joined("bob"))
    (casks, sample) = (opened(senior, "Cask store", cask_store, 2), published_sample(senior))
    _ = finished(bob, casks)
    planted = started(ann, casks)
    put_right(ann, casks, planted[..1])
    mark_line(ann, casks, planted[1], :flagged)
    expect ann.send(Server.reminders.mine(sample)) fails e and e.kind is :not_found
    expect reminded(ann, sample) == []

    hand_in_now(ann, casks)
    _ = started(ann, casks, round: 2)
    expect reminded(ann, sample) == [("Cask store", 1, planted[1])]
  })
}

test "a later round has no reminder of a line that was met in it, and older misses fill the gap" {
  play(() => {
    (senior, ann) = (signed_in("admin"), joined("ann"))
    sample = published_sample(senior)
    older = finished(ann, opened(senior, "Cask store", cask_store, 1))[0]
    _ = finished(ann, sample)
    expect reminded(ann, sample, round: 2) == [("Cask store", 1, older)]
  })
}

test "a duplicate has no reminder of one of its own slips, whether or not that line is planted" {
  play(() => {
    ann = joined("ann")
    hand_in_now(ann, dealt_to(ann, "Cask store", cask_store[..3], [1, 2]))

    // This keeps the first entry, with its cask mark retyped, and drops the second.
    retyped = Entry { ..cask_store[0], slip: Movement { ..cask_store[0].slip, lot: "c\u{2011}1" } }
    duplicate = dealt_to(ann, "Mended", [retyped, cask_store[2]], [each(1, 2)])
    expect reminded(ann, duplicate) == [("Cask store", 1, 2)]
  })
}
