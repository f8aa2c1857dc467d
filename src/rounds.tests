// Going again: which rounds are dealt, what they're aimed at, and when the button is offered.
import calls { Edit }
import tasks
import test_tabs { css }
import server/scenarios { TestClient, kill, wait }
import ../share/marks { Mark }
import ../share/movement { Movement }
import ./account { joined, signed_in }
import ./assignments
import ./desk
import ./fixtures { four_entries, march, receipts_with, wrong_day, wrong_name }
import ./main { play }
import ./people { invited }
import ./reviews
import ./senior_steps { close_exercise, publish, published, published_sample }
import ./trainee_steps { finished, hand_in_now, mark_line, marks_now, put_right, started }

with scenarios

// ## Which rounds are dealt

test "the sample month gives three rounds of new errors, which stay as they were handed in" {
  play(() => {
    (ann, id) = (joined("ann"), published_sample(signed_in("admin")))
    var met = Set<Int>(), results = List<reviews.Review>()
    for round in 1..=3 {
      planted = started(ann, id, round: round)
      expect planted.size == 4 and marks_now(ann, id, round: round).all(mark => mark is :unchecked)
      for number in planted { met.add(number) }
      put_right(ann, id, planted[..round], round: round)
      hand_in_now(ann, id, round: round)
      results.push(ann.send(Server.reviews.mine(id, round: round)))
    }

    expect met.size == 12 and results.map(it => it.score.caught) == [1, 2, 3]
    expect started(ann, id, round: 4) fails e and e.message.contains("met nearly all")
    kill()
    scenarios.start([])
    for round in 1..=3 {
      expect ann.send(Server.reviews.mine(id, round: round)) == results[round - 1]
    }
  })
}

test "a round can't be started until the one before it is handed in" {
  play(() => {
    (ann, id) = (joined("ann"), published_sample(signed_in("admin")))
    expect started(ann, id, round: 2) fails e and e.message.contains("Hand in round 1")
    _ = started(ann, id)
    expect started(ann, id, round: 2) fails e and e.message.contains("Hand in round 1")
    hand_in_now(ann, id)
    expect started(ann, id, round: 3) fails e and e.message.contains("Hand in round 2")
    expect started(ann, id, round: Int.max_value()) fails e and e.kind is :invalid
    expect ann.post("/_calls/desk/start", "\{\"id\":\"{id}\",\"round\":0}")
      .contains("numbered from 1")
  })
}

test "a closed exercise lets a round be finished, but nobody goes again until it's reopened" {
  play(() => {
    (senior, ann, bob) = (signed_in("admin"), joined("ann"), joined("bob"))
    id = published_sample(senior)
    _ = (finished(ann, id), finished(bob, id), started(ann, id, round: 2))
    close_exercise(senior, id)
    _ = finished(ann, id, round: 2, caught: 1)
    expect started(ann, id, round: 3) fails e and e.message.contains("closed")
    expect started(bob, id, round: 2) fails e and e.message.contains("closed")
    publish(senior, id)
    expect started(ann, id, round: 3).size == 4 and started(bob, id, round: 2).size == 4
  })
}

test "what's sent for an earlier round is refused, and a late Go again starts nothing" {
  play(() => {
    (ann, id) = (joined("ann"), published_sample(signed_in("admin")))
    _ = finished(ann, id)
    second = started(ann, id, round: 2)
    written = copy ann.send(Server.desk.my_sheet(id)).lines[0].written
    correcting = Server.desk.correct(id, 1, Edit.of(written, Movement { ..written, day: 7 }))
    expect ann.send(correcting) fails e and e.message.contains("already handed")
    expect mark_line(ann, id, 1, :ticked) fails e and e.message.contains("already handed")
    expect hand_in_now(ann, id) fails e and e.message.contains("already handed")
    expect marks_now(ann, id, round: 2) == List.filled(16, Mark.unchecked)

    hand_in_now(ann, id, round: 2)
    expect started(ann, id, round: 2) == second
    expect marks_now(ann, id, round: 3) fails e and e.kind is :not_found
  })
}

test "trainees who start and go again at once all get different copies, and one round each" {
  play(() => {
    id = published(signed_in("admin"), march(1), receipts_with(List.filled(6, wrong_day)))
    (ann, bo, cy, di) = (joined("ann"), joined("bo"), joined("cy"), joined("di"))
    first_rounds = finished(ann, id) + finished(bo, id)
    pressing = [(ann, 2), (ann, 2), (bo, 2), (bo, 2), (cy, 1), (di, 1)]
    replies = simulate(only: [], () => {
      tasks.map_index(6, i => pressing[i].0.post_call(Server.desk.start(id, round: pressing[i].1)))
    })

    expect replies.all(reply => reply.status() == 200) and scenarios.stored_rows("copies").size == 6
    later =
      started(ann, id, round: 2) + started(bo, id, round: 2) + started(cy, id) + started(di, id)
    expect (first_rounds + later).sorted() == [1, 2, 3, 4, 5, 6]
  })
}

test "a trainee who is made a senior clerk can't go again" {
  play(() => {
    (admin, (ann, ann_id)) = (signed_in("admin"), invited("ann"))
    id = published_sample(admin)
    _ = finished(ann, id)
    admin.send(Server.people.set_role(ann_id, :staff))
    expect started(ann, id, round: 2) fails e and e.kind is :forbidden
  })
}

// ## What a round is aimed at

// Makes wrong day a weak kind, by missing two of them in an exercise of their own.
fn miss_two_wrong_days(senior: TestClient, trainee: TestClient) {
  _ = finished(trainee, published(senior, march(2), receipts_with(List.filled(3, wrong_day))))
}

fn four_days_and_four_names(senior: TestClient) -> Text {
  published(senior, march(2), receipts_with(List.filled(4, wrong_day) + List.filled(4, wrong_name)))
}

test "a later round is aimed at a kind that was missed in another exercise" {
  play(() => {
    senior = signed_in("admin")
    for name in ["ann", "bo", "cy", "di", "ed", "flo"] {
      (trainee, id) = (joined(name), four_days_and_four_names(senior))
      miss_two_wrong_days(senior, trainee)
      _ = finished(trainee, id, caught: 2)
      expect started(trainee, id, round: 2).all(number => number <= 4)
    }
  })
}

test "a first round isn't aimed" {
  play(() => {
    senior = signed_in("admin")
    id = four_days_and_four_names(senior)
    var planted = List<Int>()
    for name in ["ann", "bo", "cy", "di"] {
      trainee = joined(name)
      miss_two_wrong_days(senior, trainee)
      planted += started(trainee, id)
    }

    expect planted.sorted() == [1, 2, 3, 4, 5, 6, 7, 8]
  })
}

// If it did, the next round's errors would say whether those corrections were right.
test "a copy that isn't handed in has no say in what a round is aimed at" {
  play(() => {
    senior = signed_in("admin")
    for name in ["ann", "bo", "cy"] {
      (trainee, id) = (joined(name), four_days_and_four_names(senior))
      miss_two_wrong_days(senior, trainee)
      days = published(senior, march(5), receipts_with(List.filled(6, wrong_day)))
      put_right(trainee, days, started(trainee, days))
      _ = started(trainee, published(senior, march(5), receipts_with(List.filled(6, wrong_name))))
      _ = finished(trainee, id, caught: 2)
      expect started(trainee, id, round: 2).all(number => number <= 4)
    }
  })
}

test "differing from every other copy comes before the aim, and can leave nothing to deal" {
  set_time_limit(2m)
  play(() => {
    (senior, ann, bob, cy) = (signed_in("admin"), joined("ann"), joined("bob"), joined("cy"))
    miss_two_wrong_days(senior, ann)

    // Bob's copy is dealt at random, so he takes exercises until he gets the only wrong day.
    one_wrong_day = receipts_with([wrong_day, wrong_name, wrong_name, wrong_name])
    var id = ""
    while id.is_empty() or started(bob, id) != [1] {
      id = published(senior, march(1), one_wrong_day)
    }

    (first, second) = (finished(ann, id, caught: 1), started(ann, id, round: 2))
    expect (first + second + started(cy, id)).sorted() == [2, 3, 4]
    hand_in_now(ann, id, round: 2)
    expect started(ann, id, round: 3) fails e and e.message.contains("Every different copy")
  })
}

// ## The Go again button

const go_again = "Go again at Warehouse No. 2"

test "a trainee goes again from a result and from their list, until they've met nearly every error"
    with test_tabs {
  play(() => {
    (ann, id) = (joined("ann"), published_sample(signed_in("admin")))
    _ = started(ann, id)
    tab = ann.open_tab("/")
    expect tab.is_visible("November 2026 · Round 1") and not tab.is_visible(go_again)
    for step in ["Continue Warehouse No. 2", "It agrees", "Hand in", "Hand it in", go_again] {
      tab.click(step)
    }

    expect tab.address() == "/ledgers/{id}/rounds/2" and tab.has_text(css("hgroup"), "Round 2 ·")
    expect tab.is_visible("0 of 16 checked, 0 flagged")

    for step in ["It agrees", "Flag this line"] { tab.click(step) }
    tab.type("Day", "7")
    for step in ["Save correction", "Exercises"] { tab.click(step) }
    expect tab.is_visible("November 2026 · Round 2") and tab.is_visible("2 of 16 lines checked")
    expect marks_now(ann, id)[..2] == [:ticked, :unchecked]
    for step in ["Continue Warehouse No. 2", "Hand in", "Hand it in", "Exercises", go_again] {
      tab.click(step)
    }

    expect tab.has_text(css("hgroup"), "Round 3 ·")

    for step in ["Hand in", "Hand it in", "Exercises", "See result of Warehouse No. 2"] {
      tab.click(step)
      expect not tab.is_visible(go_again)
      expect tab.is_visible("You've met nearly all of this exercise's errors.")
        == (step != "Hand in")
    }

    // Only the latest result offers another round, or says why not.
    for round in [1, 2] {
      tab.click("Round {round} of Warehouse No. 2")
      expect tab.has_text(css("hgroup"), "Round {round} ·") and tab.is_visible("Handed in")
      expect not tab.is_visible(go_again) and not tab.has_text(css("main"), "nearly all")
      expect tab.count(css(".ledger ins")) == round - 1
    }
  })
}

test "Go again is offered just when enough errors are left for the server to deal" {
  set_time_limit(2m)
  play(() => {
    (senior, ann) = (signed_in("admin"), joined("ann"))
    for (entries, errors, rounds) in [
      (2, 1, 1), (3, 1, 2), (3, 2, 1), (4, 2, 1), (5, 2, 2), (6, 2, 2), (7, 2, 3),
    ] {
      id = published(senior, march(errors), receipts_with(List.filled(entries, wrong_day)))
      for round in 1..=rounds {
        _ = finished(ann, id, round: round)
        expect ann.send(Server.assignments.mine())[0].next_round
          == if round < rounds { :offered } else { :met_nearly_all }
      }

      expect started(ann, id, round: rounds + 1) fails e and e.message.contains("met nearly all")
    }
  })
}

test "Go again is withheld while an exercise is closed, and from a senior clerk" with test_tabs {
  play(() => {
    (senior, (ann, ann_id)) = (signed_in("admin"), invited("ann"))
    id = published_sample(senior)
    _ = finished(ann, id)
    close_exercise(senior, id)
    tab = ann.open_tab(each("/", "/ledgers/{id}"))
    expect not tab.is_visible(go_again) and tab.has_text(css("main"), "This exercise is closed")
    publish(senior, id)
    tab.reload()
    expect tab.is_visible(go_again)
    senior.send(Server.people.set_role(ann_id, :staff))
    expect not signed_in("ann").open_tab("/ledgers/{id}").is_visible(go_again)
  })
}

test "with nearly all met in a closed exercise, the page gives one reason and the server the other"
    with test_tabs {
  play(() => {
    (senior, ann) = (signed_in("admin"), joined("ann"))
    id = published(senior, march(2), four_entries()[..3])
    _ = finished(ann, id)
    close_exercise(senior, id)
    for address in ["/", "/ledgers/{id}"] {
      tab = ann.open_tab(address)
      expect tab.is_visible("You've met nearly all of this exercise's errors.")
      expect not tab.has_text(css("main"), "This exercise is closed")
    }

    expect started(ann, id, round: 2) fails e
      and e.message == "This exercise is closed, so you can't go again unless it's reopened."
  })
}

test "a trainee who presses Go again is told if every different copy is taken" with test_tabs {
  play(() => {
    id = published(signed_in("admin"), march(1), receipts_with([wrong_day, wrong_day, wrong_day]))
    ann = joined("ann")
    _ = (finished(ann, id), started(joined("bo"), id), started(joined("cy"), id))
    tab = ann.open_tab("/ledgers/{id}")
    tab.click("Go again at Bond 1")
    expect tab.has_text(css("body"), "Every different copy") and tab.address() == "/ledgers/{id}"
  })
}

test "Go again leads to the next round through a bad connection, and no further" with test_tabs {
  play(() => {
    (ann, id) = (joined("ann"), published_sample(signed_in("admin")))
    _ = finished(ann, id)
    tab = ann.open_tab(each("/", "/ledgers/{id}"))
    tab.set_network(each(:lost_request(1), :lost_reply(1)), only: "start")
    tab.click(go_again)
    wait(45s)
    expect tab.address() == "/ledgers/{id}/rounds/2" and scenarios.stored_rows("copies").size == 2
  })
}
