import test_tabs { css }
import server/scenarios { wait }
import ./account { joined, signed_in }
import ./fixtures { march, receipts_with, wrong_day }
import ./main { play }
import ./people { invited }
import ./senior_steps { close_exercise, drafted, publish, published, published_sample }
import ./trainee_steps { finished, mark_line, marks_now, started }

test "a trainee's list has the open exercises and their own, but no draft"
    with scenarios, test_tabs {
  play(() => {
    (senior, ann) = (signed_in("admin"), joined("ann"))
    _ = drafted(senior)
    tab = ann.open_tab("/")
    expect tab.is_visible("Nothing to check yet")

    closed = published(senior, march(title: "Old"))
    _ = started(ann, closed)
    mark_line(ann, closed, 3, :ticked)
    close_exercise(senior, closed)
    _ = published(senior, march(title: "Fresh"))
    tab.reload()
    expect tab.texts(css(".exercise h2")) == ["Fresh", "Old"]
    expect tab.texts(css(".exercise .badge")) == ["New", "1 of 4 lines checked"]
    expect joined("bo").open_tab("/").texts(css(".exercise h2")) == ["Fresh"]
  })
}

// ## Going again

const go_again = "Go again at Warehouse No. 2"

test "a trainee goes again from a result and from their list, until they've met nearly every error"
    with scenarios, test_tabs {
  play(() => {
    (ann, id) = (joined("ann"), published_sample(signed_in("admin")))
    _ = started(ann, id)
    tab = ann.open_tab("/")
    expect tab.is_visible("November 2026 · Round 1") and not tab.is_visible(go_again)
    for step in ["Continue Warehouse No. 2", "It agrees", "Hand in", "Hand it in", go_again] {
      tab.click(step)
    }

    expect tab.address() == "/ledgers/{id}/rounds/2" and tab.has_text(css("hgroup"), "Round 2 ·")
    expect tab.is_visible("0 of 16 checked, 0 flagged")

    for step in ["It agrees", "Flag this line"] { tab.click(step) }
    tab.type("Day", "7")
    for step in ["Save correction", "Exercises"] { tab.click(step) }
    expect tab.is_visible("November 2026 · Round 2") and tab.is_visible("2 of 16 lines checked")
    expect marks_now(ann, id)[..2] == [:ticked, :unchecked]
    for step in ["Continue Warehouse No. 2", "Hand in", "Hand it in", "Exercises", go_again] {
      tab.click(step)
    }

    expect tab.has_text(css("hgroup"), "Round 3 ·")

    for step in ["Hand in", "Hand it in", "Exercises", "See result of Warehouse No. 2"] {
      tab.click(step)
      expect not tab.is_visible(go_again)
      expect tab.is_visible("You've met nearly all of this exercise's errors.")
        == (step != "Hand in")
    }

    // Only the latest result offers another round, or says why not.
    for round in [1, 2] {
      tab.click("Round {round} of Warehouse No. 2")
      expect tab.has_text(css("hgroup"), "Round {round} ·") and tab.is_visible("Handed in")
      expect not tab.is_visible(go_again) and not tab.has_text(css("main"), "nearly all")
      expect tab.count(css(".ledger ins")) == round - 1
    }
  })
}

test "Go again is offered just when enough errors are left for the server to deal" with scenarios {
  set_time_limit(2m)
  play(() => {
    (senior, ann) = (signed_in("admin"), joined("ann"))
    for (entries, errors, rounds) in [
      (2, 1, 1), (3, 1, 2), (3, 2, 1), (4, 2, 1), (5, 2, 2), (6, 2, 2), (7, 2, 3),
    ] {
      id = published(senior, march(errors), receipts_with(List.filled(entries, wrong_day)))
      for round in 1..=rounds {
        _ = finished(ann, id, round: round)
        expect ann.send(Server.assignments.mine())[0].next_round
          == if round < rounds { :offered } else { :met_nearly_all }
      }

      expect started(ann, id, round: rounds + 1) fails e and e.message.contains("met nearly all")
    }
  })
}

test "Go again is withheld while an exercise is closed, and from a senior clerk"
    with scenarios, test_tabs {
  play(() => {
    (senior, (ann, ann_id)) = (signed_in("admin"), invited("ann"))
    id = published_sample(senior)
    _ = finished(ann, id)
    close_exercise(senior, id)
    tab = ann.open_tab(each("/", "/ledgers/{id}"))
    expect not tab.is_visible(go_again) and tab.has_text(css("main"), "This exercise is closed")
    publish(senior, id)
    tab.reload()
    expect tab.is_visible(go_again)
    senior.send(Server.people.set_role(ann_id, :staff))
    expect not signed_in("ann").open_tab("/ledgers/{id}").is_visible(go_again)
  })
}

test "a trainee who presses Go again is told if every different copy is taken"
    with scenarios, test_tabs {
  play(() => {
    id = published(signed_in("admin"), march(1), receipts_with([wrong_day, wrong_day, wrong_day]))
    ann = joined("ann")
    _ = (finished(ann, id), started(joined("bo"), id), started(joined("cy"), id))
    tab = ann.open_tab("/ledgers/{id}")
    tab.click("Go again at Bond 1")
    expect tab.has_text(css("body"), "Every different copy") and tab.address() == "/ledgers/{id}"
  })
}

test "Go again leads to the next round through a bad connection, and no further"
    with scenarios, test_tabs {
  play(() => {
    (ann, id) = (joined("ann"), published_sample(signed_in("admin")))
    _ = finished(ann, id)
    tab = ann.open_tab(each("/", "/ledgers/{id}"))
    tab.set_network(each(:lost_request(1), :lost_reply(1)), only: "start")
    tab.click(go_again)
    wait(45s)
    expect tab.address() == "/ledgers/{id}/rounds/2" and scenarios.stored_rows("copies").size == 2
  })
}
