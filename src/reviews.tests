import test_tabs { css }
import server/scenarios
import ../share/entry { Changes, Entry }
import ../share/movement { Movement }
import ./account { joined, signed_in }
import ./fixtures { four_entries, march }
import ./main { play }
import ./senior_steps { published }
import ./trainee_steps { hand_in_now, mark_line, started, trainee_dealt }

with scenarios

test "after hand-in a trainee sees what they caught, what they missed and their false alarms"
    with test_tabs {
  play(() => {
    id = published(signed_in("admin"), march(3))
    (trainee, slips) = (trainee_dealt(id, [1, 2, 3]), four_entries().map(entry => entry.slip))
    mark_line(trainee, id, 2, :ticked)
    mark_line(trainee, id, 3, :corrected(Movement { ..slips[2], litres: 2000 }))
    mark_line(trainee, id, 4, :flagged)
    tab = trainee.open_tab("/ledgers/{id}")
    tab.click("Flag this line")
    tab.type("Bulk litres", "1250")
    tab.click("Save correction")
    expect not tab.received_text().contains("Lesson")
    tab.click("Hand in")
    tab.click("Hand it in")

    expect tab.texts(css(".stats dd"))
      == ["1 of 3", "2", "1", "1,640.00", "This copy was 436.00 LPA over"]
    expect tab.texts(css("[aria-label=Caught] h3")) == ["Line 1: Swapped digits"]
    expect tab.texts(css("[aria-label=Missed] h3"))
      == ["Line 2: Wrong column", "Line 3: Slipped decimal"]
    expect tab.texts(css("[aria-label='False alarms'] h3")) == ["Line 4: Nothing wrong"]
    expect tab.texts(css(".miscorrected p")) == [
      "Bulk litres: the ledger had 20.00, but the slip says 200.00.",
      "Bulk litres: the correction had 2000.00, but the slip says 200.00.",
      "Lesson three",
    ]
    expect tab.texts(css(".ledger td:last-child"))
      == ["Caught", "Missed", "Flagged, not put right", "False alarm"]
    expect not tab.received_text().contains("Lesson four")
    tab.click("Exercises")
    expect tab.is_visible("Caught 1 of 3, with 1 false alarm")
  })
}

test "a copy that's handed in untouched has every error missed" with test_tabs {
  play(() => {
    id = published(signed_in("admin"), march(1))
    trainee = trainee_dealt(id, [4])
    hand_in_now(trainee, id)
    tab = trainee.open_tab("/")
    tab.click("See result of Bond 1")
    expect tab.texts(css(".stats dd"))
      == ["0 of 1", "1", "0", "1,640.00", "This copy was 6.00 LPA under"]
  })
}

test "there's no result before hand-in, even when someone else has handed in" {
  play(() => {
    (ann, bo, id) = (joined("ann"), joined("bo"), published(signed_in("admin")))
    _ = started(bo, id)
    hand_in_now(bo, id)
    expect ann.send(Server.reviews.mine(id)) fails e and e.kind is :not_found
    _ = started(ann, id)
    expect ann.send(Server.reviews.mine(id)) fails e and e.message.contains("hasn't been handed in")
  })
}

test "a name that's typed with a phone's curly quotes is a catch" with test_tabs {
  play(() => {
    slip = Movement { ..four_entries()[0].slip, party: `The "Old" Store` }
    quoted = Entry { slip, changes: Changes { party: "The Store" } }
    id = published(signed_in("admin"), march(1), [quoted, four_entries()[1]])

    tab = trainee_dealt(id, [1]).open_tab("/ledgers/{id}")
    tab.click("Flag this line")
    tab.type("From or to", "The “Old” Store")
    for step in ["Save correction", "Hand in", "Hand it in"] { tab.click(step) }
    expect tab.texts(css("[aria-label=Caught] h3")) == ["Line 1: Wrong name"]
    expect not tab.has_text(css(".finding"), "the correction had")
  })
}
