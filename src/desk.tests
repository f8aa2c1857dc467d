// Starting a copy and saving its marks, by calls to the server.
import tasks
import server/scenarios { anonymous, kill, wait }
import ../share/exercise { Details }
import ./account { joined, signed_in }
import ./fixtures { march }
import ./main { play }
import ./marking
import ./publishing
import ./reviews
import ./senior_steps { close_exercise, drafted, published, seen_now }
import ./trainee_steps { hand_in_now, mark_line, marks_now, started }
import ./work { Line }

with scenarios

// ## Starting

test "a copy is the same after a second start, a crash, and a week, on another device" {
  play(() => {
    (ann, id) = (joined("ann"), published(signed_in("admin")))
    ann.send(Server.desk.start(id))
    first = ann.send(Server.desk.my_sheet(id))
    ann.send(Server.desk.start(id))
    kill()
    wait(168h)
    scenarios.start([])
    expect signed_in("ann").send(Server.desk.my_sheet(id)) == first
  })
}

test "of seven trainees who start at once, six get different copies and the last is told why not" {
  play(() => {
    id = published(signed_in("admin"))
    trainees = ["ann", "bo", "cy", "di", "ed", "flo", "gus"].map(name => joined(name))
    simulate(only: [], () => {
      replies = tasks.map_index(7, i => trainees[i].post_call(Server.desk.start(id)))
      var plantings = Set<List<Int>>()
      for i, reply in replies {
        if reply.contains("Every different copy") { continue }
        planted = started(trainees[i], id)
        expect planted.size == 2 and not plantings.has(planted)
        plantings.add(planted)
      }

      expect plantings.size == 6
    })
  })
}

test "a copy that was dealt survives a crash or a failing disk" {
  play(() => {
    (ann, id) = (joined("ann"), published(signed_in("admin")))
    shown = simulate(() => {
      _ = ann.post_call(Server.desk.start(id))
      ann.post_call(Server.desk.my_sheet(id))
    })

    expect started(ann, id).size == 2
    if shown.body.contains("lines") {
      expect ann.post_call(Server.desk.my_sheet(id)).body == shown.body
    }
  })
}

test "only a trainee gets a copy, and not of a draft" {
  play(() => {
    senior = signed_in("admin")
    starting = Server.desk.start(published(senior))
    expect senior.send(starting) fails e and e.message.contains("only trainees")
    expect anonymous().send(starting) fails e and e.kind is :signed_out
    expect joined("ann").send(Server.desk.start(drafted(senior))) fails e and e.kind is :not_found
  })
}

test "an exercise that has a copy can be closed to others, but not withdrawn" {
  play(() => {
    (senior, ann) = (signed_in("admin"), joined("ann"))
    id = published(senior)
    planted = started(ann, id)
    expect senior.send(Server.publishing.withdraw(seen_now(senior, id))) fails e
      and e.message.contains("already has a copy")
    close_exercise(senior, id)
    expect joined("bo").send(Server.desk.start(id)) fails e and e.message.contains("closed")
    expect started(ann, id) == planted
  })
}

test "a trainee is told the number of errors only if the senior clerk chose that" {
  play(() => {
    tells_error_count = each(true, false)
    (ann, id) =
      (joined("ann"), published(signed_in("admin"), Details { ..march(), tells_error_count }))
    _ = started(ann, id)
    expect ann.send(Server.desk.my_sheet(id)).cover.error_count
      == if tells_error_count { some(2) } else { none }
  })
}

// ## Marks

test "a mark needs a line that exists, and a correction has to change something" {
  play(() => {
    (ann, id) = (joined("ann"), published(signed_in("admin")))
    expect ann.send(Server.desk.set_mark(id, 1, Seen.of(:unchecked), :ticked)) fails e
      and e.kind is :not_found
    _ = started(ann, id)
    for number in [0, 5] {
      expect ann.send(Server.desk.set_mark(id, number, Seen.of(:unchecked), :ticked)) fails e
        and e.message.contains("has no line")
    }

    // Planted lines and sound ones get the same answer.
    for line in ann.send(Server.desk.my_sheet(id)).lines {
      expect mark_line(ann, id, line.number, :corrected(line.written)) fails e
        and e.message.contains("already says")
    }
  })
}

test "a correction doesn't lose its catch to an unusual dash" {
  play(() => {
    (ann, id) = (joined("ann"), published(signed_in("admin")))
    uses_form = each(true, false)
    for number in started(ann, id) {
      line = copy ann.send(Server.desk.my_sheet(id)).lines[number - 1]
      pasted = Movement { ..line.slip, lot: "C\u{2011}{line.slip.day}" }
      if uses_form {
        _ = ann.send(Server.desk.correct(id, number, Edit.of(line.written, pasted)))
      } else {
        mark_line(ann, id, number, :corrected(pasted))
      }
    }

    hand_in_now(ann, id)
    expect ann.send(Server.reviews.mine(id)).score.caught == 2
  })
}

test "a line that was saved with an unusual dash can still be corrected" {
  written = Movement { ..fixtures.slip(2, :receipt, 1520, 60), lot: "C\u{2011}2" }
  expect check_correction(written, Movement { ..written, litres: 1250 }) succeeds
}

test "an error can be caught when only its slip has an unusual dash" {
  slip = Movement { ..fixtures.slip(2, :receipt, 1250, 60), lot: "C\u{2011}21" }
  line = Line { slip, written: Movement { ..slip, lot: "C-12" } }
  correction = Movement { ..slip, lot: each("C\u{2011}21", "C-21") }
  expect check_correction(line.written, correction) succeeds
  expect marking.verdict(line, :corrected(correction)) is :caught
}

test "a right correction and a wrong one change nothing but the mark" {
  play(() => {
    (ann, id) = (joined("ann"), published(signed_in("admin")))
    number = started(ann, id)[0]
    var expected = ann.send(Server.desk.my_sheet(id))
    slip = copy expected.lines[number - 1].slip
    mark: Mark = :corrected(each(slip, Movement { ..slip, litres: 7 }))
    mark_line(ann, id, number, mark)
    expected.lines[number - 1].mark = mark
    expect ann.send(Server.desk.my_sheet(id)) == expected
  })
}

test "a correction doesn't overwrite one from another device, or come after hand-in" {
  play(() => {
    (ann, id) = (joined("ann"), published(signed_in("admin")))
    _ = started(ann, id)
    written = copy ann.send(Server.desk.my_sheet(id)).lines[0].written
    (first, second) = (Movement { ..written, day: 3 }, Movement { ..written, day: 4 })
    _ = ann.send(Server.desk.correct(id, 1, Edit.of(written, first)))
    expect ann.send(Server.desk.correct(id, 1, Edit.of(written, second))) fails e
      and e.code == "changed_elsewhere"
    hand_in_now(ann, id)
    expect ann.send(Server.desk.correct(id, 1, Edit.of(first, second))) fails e
      and e.message.contains("already handed")
    expect marks_now(ann, id)[0] == :corrected(first)
  })
}
