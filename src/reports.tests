import test_tabs { css }
import server/scenarios { TestClient, becomes_true }
import ./account { joined, signed_in }
import ./fixtures { four_entries, march, receipts_with, wrong_day }
import ./main { play }
import ./page_reading { row_texts }
import ./senior_steps { published, published_sample }
import ./trainee_steps { finished, hand_in_now, mark_line, started }

with scenarios

// Four trainees take the four copies that have three errors, so each copy has a different sound
// line. All of them correct line 1, flag line 3 and leave the rest. The one whose sound line is 2
// doesn't hand in. Returns the exercise's id, and the names in order of their sound line.
fn run_class(senior: TestClient) -> (Text, List<Text>) {
  id = published(senior, march(3))
  var names = List.filled(4, Text(""))
  for name in ["ann", "bo", "cy", "di"] {
    trainee = joined(name)
    sound_line = 1 + 2 + 3 + 4 - started(trainee, id).sum()
    names[sound_line - 1] = name
    if sound_line != 1 {
      mark_line(trainee, id, 1, :corrected(four_entries()[0].slip))
    }

    mark_line(trainee, id, 3, :flagged)
    if sound_line != 2 { hand_in_now(trainee, id) }
  }

  (id, names)
}

test "a report counts the copies that have been handed in, and no others" {
  play(() => {
    senior = signed_in("admin")
    report = senior.send(Server.reports.of_exercise(run_class(senior).0))
    expect report.trainees.size == 4 and report.overview.handed_in == 3
    expect report.overview.score == Score { caught: 2, missed: 7, false_alarms: 1 }
    expect report.by_line.map(score => score.missed) == [0, 3, 2, 2]
  })
}

test "only a senior clerk reads another's copy, and only once it's handed in" {
  play(() => {
    senior = signed_in("admin")
    (id, names) = run_class(senior)
    ann = signed_in("ann")
    expect ann.send(Server.reports.overall()) fails e and e.kind is :forbidden
    expect ann.send(Server.reports.of_exercise(id)) fails e and e.kind is :forbidden
    for trainee in senior.send(Server.reports.of_exercise(id)).trainees {
      reading = Server.reports.of_trainee(id, trainee.id)
      expect (senior.send(reading) fails _) == (trainee.name == names[1])
      expect ann.send(reading) fails e and e.kind is :forbidden
    }
  })
}

// ## Through the page

test "the chart ranks the kinds of mistake over all of the exercises" with test_tabs {
  play(() => {
    senior = signed_in("admin")
    tab = senior.open_tab("/mistakes")
    expect tab.is_visible("Nothing has been handed in yet")

    // In a second exercise each mistake is planted once, and overlooked.
    (_, names) = run_class(senior)
    second = published(senior, march(1))
    for name in names {
      trainee = signed_in(name)
      _ = started(trainee, second)
      hand_in_now(trainee, second)
    }

    tab.reload()
    expect tab.texts(css(".stats dd")) == ["7", "2 of 13", "11", "1"]
    expect tab.texts(css(".chart b"))
      == ["Wrong column", "Slipped decimal", "Wrong strength", "Swapped digits"]
    expect tab.texts(css(".chart span")) == [
      "100% missed (4 of 4)",
      "100% missed (3 of 3)",
      "100% missed (3 of 3)",
      "33% missed (1 of 3)",
    ]
    for (part, width) in [("overlooked", "33%"), ("miscorrected", "67%")] {
      expect tab.attribute(css(".chart li:nth-child(2) .{part}"), "style")?.contains(width) == true
    }
  })
}

test "an exercise's results have a row for each trainee and each entry" with test_tabs {
  play(() => {
    senior = signed_in("admin")
    (_, names) = run_class(senior)
    tab = senior.open_tab("/")
    expect tab.is_visible("4 entries · 3 of 4 handed in")
    tab.click("Bond 1")
    expect tab.has_text(css(".alert"), "Every different copy has been taken.")
    expect tab.texts(css(".stats dd")) == ["3", "2 of 9", "7", "1"]
    trainees: List<Text> = [
      "{names[0]}|1|Handed in Mar 1, 2027|0|3|0|See record",
      "{names[1]}|1|2 of 4 lines checked||||See record",
      "{names[2]}|1|Handed in Mar 1, 2027|1|2|1|See record",
      "{names[3]}|1|Handed in Mar 1, 2027|1|2|0|See record",
    ]
    expect row_texts(tab, "trainees") == trainees.sorted()
    expect row_texts(tab, "by-line") == [
      "2|To Bottling hall|Wrong column In for Out|3|3|100%|0",
      "3|From Still house|Slipped decimal 20.00 for 200.00|2|2|100%|1",
      "4|To Bottling hall|Wrong strength 56.0 for 50.0|2|2|100%|0",
      "1|From Still house|Swapped digits 1520.00 for 1250.00|2|0|0%|0",
    ]

    expect tab.texts(css(".by-line th"))[4..6] == ["Missed", "Share missed"]

    tab.click("{names[2]}'s round 1")
    expect tab.title() == "{names[2]}'s copy"
    expect tab.texts(css(".ledger td:last-child")) == ["Caught", "Missed", "False alarm", "Missed"]
  })
}

test "the results follow a trainee's work without a reload" with test_tabs {
  play(() => {
    (senior, ann) = (signed_in("admin"), joined("ann"))
    id = published(senior)
    tab = senior.open_tab("/exercises/{id}")
    expect tab.is_visible("Nobody has started yet")
    _ = started(ann, id)
    expect becomes_true(15s, () => tab.is_visible("0 of 4 lines checked"))
    hand_in_now(ann, id)
    expect becomes_true(15s, () => tab.texts(css(".stats dd")) == ["1", "0 of 2", "2", "0"])
    expect tab.texts(css(".by-line td:nth-child(6)")) == ["100%", "100%", "", ""]
    expect tab.count(css(".alert")) == 0
  })
}

// ## Later rounds

test "going again changes no figure for what slips through, and adds a row for each round"
    with test_tabs {
  play(() => {
    (senior, ann) = (signed_in("admin"), joined("ann"))
    id = published_sample(senior)
    _ = finished(ann, id, caught: 1)
    (before, overall) =
      (senior.send(Server.reports.of_exercise(id)), senior.send(Server.reports.overall()))
    _ = (finished(ann, id, round: 2, caught: 4), started(ann, id, round: 3))
    after = senior.send(Server.reports.of_exercise(id))
    expect after.overview == before.overview and after.by_line == before.by_line
    expect senior.send(Server.reports.overall()) == overall
    expect senior.send(Server.reports.of_trainee(id, after.trainees[0].id, round: 3)) fails e
      and e.kind is :forbidden

    tab = senior.open_tab("/mistakes")
    expect tab.texts(css(".stats dd")) == ["1", "1 of 4", "3", "0"]
    expect tab.has_text(css("main"), "Later rounds aren't counted.")
    tab.click("Exercises")
    expect tab.is_visible("16 entries · 1 of 1 handed in, not counting 2 later rounds")
    tab.click("Warehouse No. 2")
    expect tab.texts(css(".stats dd")) == ["1", "1 of 4", "3", "0"]
    expect tab.has_text(css("main"), "The totals and the chart count only first rounds")
    expect tab.is_visible("Only first rounds are counted.")
    expect row_texts(tab, "trainees") == [
      "ann|1|Handed in Mar 1, 2027|1|3|0|See record",
      "ann|2|Handed in Mar 1, 2027|4|0|0|See record",
      "ann|3|0 of 16 lines checked||||See record",
    ]

    expect tab.count(css(".trainees td:first-child a")) == 2
    for (round, caught) in [(1, "1 of 4"), (2, "4 of 4")] {
      tab.click("ann's round {round}")
      expect tab.is_visible("Warehouse No. 2 · November 2026 · Round {round}")
      expect tab.texts(css(".stats dd"))[0] == caught
      tab.back()
    }
  })
}

test "a trainee's rounds are listed in order, and count towards the copies that are taken"
    with test_tabs {
  play(() => {
    (senior, bo, ann) = (signed_in("admin"), joined("bo"), joined("ann"))
    id = published(senior, march(1), receipts_with(List.filled(12, wrong_day)))
    _ = started(bo, id)
    for round in 1..=11 { _ = finished(ann, id, round: round) }
    tab = senior.open_tab("/exercises/{id}")
    expect tab.texts(css(".trainees td:nth-child(2)")).join(" ") == "1 2 3 4 5 6 7 8 9 10 11 1"
    expect tab.has_text(css(".alert"), "Every different copy has been taken.")
  })
}
