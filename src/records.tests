import test_tabs { css }
import server/scenarios { wait }
import ../share/entry { Changes, Entry }
import ../share/movement { Movement }
import ./account { joined, signed_in }
import ./desk
import ./fixtures { march, receipts_with, slip, wrong_day, wrong_strength }
import ./main { play }
import ./page_reading { row_texts }
import ./people { invited }
import ./senior_steps { published, published_sample }
import ./trainee_steps { finished, hand_in_now, mark_line, put_right, started }

with scenarios, test_tabs

test "a record has each round that's handed in, for its trainee and a senior clerk, and nobody else" {
  play(() => {
    (senior, (ann, ann_id), bob) = (signed_in("admin"), invited("ann"), joined("bob"))
    id = published_sample(senior)
    _ = (
      finished(ann, id, caught: 1),
      finished(ann, id, round: 2, caught: 4),
      started(ann, id, round: 3),
    )

    (own, from_people, from_results) =
      (ann.open_tab("/"), senior.open_tab("/people"), senior.open_tab("/exercises/{id}"))
    own.click("My record")
    from_people.click("Record of ann@example.com")
    from_results.click(css(".trainees tbody tr:last-child a"))
    expect own.title() == "Your record" and from_results.title() == "ann's record"
    for tab in [own, from_people, from_results] {
      expect tab.texts(css(".stats dd")) == ["2", "5 of 8", "3", "0"]
      expect row_texts(tab, "rounds") == [
        "Warehouse No. 2|2|Mar 1, 2027|4|0|0|See result",
        "Warehouse No. 2|1|Mar 1, 2027|1|3|0|See result",
      ]
      for (round, caught) in [(1, "1 of 4"), (2, "4 of 4")] {
        tab.click("See result of Warehouse No. 2, round {round}")
        expect tab.texts(css(".stats dd"))[0] == caught
        tab.back()
      }
    }

    expect bob.send(Server.records.of_trainee(ann_id)) fails e and e.kind is :forbidden
    expect not bob.open_tab("/people/{ann_id}/record").has_text(css("body"), "Warehouse")
    expect bob.open_tab("/record").is_visible("Nothing has been handed in yet")
    expect senior.send(Server.records.of_trainee("nobody")) fails e and e.kind is :not_found
  })
}

test "a kind is labelled weak while half of it is missed, and an unfinished copy changes nothing" {
  play(() => {
    (senior, bob) = (signed_in("admin"), joined("bob"))
    id = published(senior, march(1), receipts_with(List.filled(4, wrong_strength)))
    _ = finished(bob, id, caught: 1)
    number = started(bob, id, round: 2)[0]
    slip = copy bob.send(Server.desk.my_sheet(id, round: 2)).lines[number - 1].slip
    mark_line(bob, id, number, :corrected(Movement { ..slip, strength: 51 }), round: 2)
    hand_in_now(bob, id, round: 2)
    tab = bob.open_tab("/record")
    expect tab.texts(css(".chart li")) == ["Wrong strength Weak 50% missed (1 of 2)"]

    before = bob.post_call(Server.records.mine()).body
    put_right(bob, id, started(bob, id, round: 3), round: 3)
    expect bob.post_call(Server.records.mine()).body == before

    hand_in_now(bob, id, round: 3)
    tab.reload()
    expect tab.texts(css(".chart li")) == ["Wrong strength 33% missed (1 of 3)"]
  })
}

test "7000.00 for 0.70 is a slipped decimal on a result, in a record and in a report" {
  play(() => {
    (senior, ann) = (signed_in("admin"), joined("ann"))
    entry = Entry { slip: slip(1, :receipt, 0.7, 60), changes: Changes { litres: 7000 } }
    id = published(senior, march(1, title: "Samples"), [entry, entry])
    number = finished(ann, id)[0]
    expect ann.open_tab("/ledgers/{id}").texts(css(".finding h3"))
      == ["Line {number}: Slipped decimal"]
    expect ann.open_tab("/record").texts(css(".chart li"))
      == ["Slipped decimal Weak 100% missed (1 of 1)"]
    expect senior.open_tab("/exercises/{id}").texts(css(".chart li"))
      == ["Slipped decimal 100% missed (1 of 1)"]
  })
}

test "a record goes by when each round was handed in, whichever exercise or round it is" {
  play(() => {
    (senior, ann) = (signed_in("admin"), joined("ann"))
    days = published(senior, march(1, title: "Days"), receipts_with(List.filled(3, wrong_day)))
    strengths =
      published(senior, march(1, title: "Strengths"), receipts_with(List.filled(3, wrong_strength)))
    _ = (finished(joined("bo"), days), started(ann, strengths), finished(ann, days))
    wait(24h)
    sound_line = if started(ann, strengths) == [1] { 2 } else { 1 }
    mark_line(ann, strengths, sound_line, :flagged)
    _ = finished(ann, strengths, caught: 1)
    wait(24h)
    _ = finished(ann, days, round: 2)

    tab = ann.open_tab("/record")
    expect row_texts(tab, "rounds") == [
      "Days|2|Mar 3, 2027|0|1|0|See result",
      "Strengths|1|Mar 2, 2027|1|0|1|See result",
      "Days|1|Mar 1, 2027|0|1|0|See result",
    ]
    expect tab.texts(css(".stats dd")) == ["3", "1 of 3", "2", "1"]
    expect tab.texts(css(".chart li"))
      == ["Wrong day Weak 100% missed (2 of 2)", "Wrong strength 0% missed (0 of 1)"]
    expect senior.open_tab("/mistakes").count(css(".chart .badge")) == 0
  })
}

test "a record fits a phone" {
  set_time_limit(2m)
  play(() => {
    (senior, ann) = (signed_in("admin"), joined("ann"))
    _ = finished(ann, published_sample(senior), caught: 1)
    widest = march(1, title: "W".repeat(80))
    _ = finished(ann, published(senior, widest, receipts_with([wrong_day, wrong_day])))
    tab = ann.open_tab("/record")
    tab.resize(320, 700)
    expect not tab.overflows_horizontally(css("html"))
    for box in tab.bounding_boxes(css(".rounds td, .chart li > *")) {
      expect box.x + box.width <= 320
    }
  })
}
