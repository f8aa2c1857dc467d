import test_tabs { css }
import server/scenarios
import ../share/entry { Changes, Entry }
import ../share/exercise { Details }
import ../share/movement { Bulk, Day, Direction }
import ./account { joined, signed_in }
import ./entries
import ./fixtures { four_entries, march, slip }
import ./main { play }
import ./page_reading { row_texts }
import ./senior_steps { drafted, publish, published, seen_now }

with scenarios

test "a draft with too few entries, or too little stock, can't be published" with test_tabs {
  play(() => {
    senior = signed_in("admin")
    id = drafted(senior, Details { ..march(1), opening_balance: 249.99 }, [four_entries()[1]])
    expect publish(senior, id) fails e and e.message.contains("at least 2 entries")

    senior.send(Server.entries.add(id, four_entries()[3]))
    reason = "Slip 2 removes more spirit than the warehouse holds."
    expect publish(senior, id) fails e and e.message == reason
    tab = senior.open_tab("/exercises/{id}")
    expect tab.has_text(css(".alert"), reason)

    tab.click("Edit details")
    tab.type("Opening balance (LPA)", "250")
    tab.click("Save")
    expect tab.has_text(css(".alert"), "enough entries for 2 trainees")
  })
}

// It has 100 LPA brought forward.
const low_stock = Details { ..march(1), opening_balance: 100 }

fn entry_for(day: Day, direction: Direction, alcohol: Bulk) -> Entry {
  Entry { slip: slip(day, direction, alcohol, 100), changes: Changes { litres: 9000 } }
}

test "stock that runs out in mid-month isn't covered by a later receipt, even one entered first" {
  play(() => {
    senior = signed_in("admin")
    (later, earlier) = (entry_for(20, :receipt, 500), entry_for(3, :receipt, 50))
    expect published(senior, low_stock, [later, earlier, entry_for(10, :removal, 150.01)]) fails e
      and e.message == "Slip 2 removes more spirit than the warehouse holds."

    // The warehouse may be emptied, and a wrong version may remove more than it holds.
    expect published(senior, low_stock, [later, earlier, entry_for(10, :removal, 150)]) succeeds
  })
}

test "a removal is covered by a receipt on its own day, but not on the next" {
  play(() => {
    (senior, removal) = (signed_in("admin"), entry_for(10, :removal, 300))
    expect published(senior, low_stock, [removal, entry_for(10, :receipt, 200)]) succeeds
    expect published(senior, low_stock, [removal, entry_for(11, :receipt, 200)]) fails e
      and e.message == "Slip 1 removes more spirit than the warehouse holds."
  })
}

test "an older entry whose error can't be seen is named as the obstacle" {
  var older = four_entries()
  older[2] = Entry { ..older[2], changes: Changes { lot: "C\u{2011}16" } }
  expect readiness.obstacle(march(), older) == "Slip 3 reads the same as its wrong version."
}

test "an exercise is published, closed, reopened, withdrawn and deleted" with test_tabs {
  play(() => {
    senior = signed_in("admin")
    id = drafted(senior)
    tab = senior.open_tab("/exercises/{id}")
    for (button, status) in [
      ("Publish", "Open"),
      ("Close exercise", "Closed"),
      ("Reopen", "Open"),
    ] {
      tab.click(button)
      expect tab.is_visible(status) and not tab.is_visible("Add entries")
    }

    for step in ["More", "Withdraw to edit", "More", "Delete this draft", "Delete"] {
      tab.click(step)
    }

    expect tab.is_visible("No exercises yet")
    expect senior.send(Server.entries.list(id)).is_empty()
  })
}

test "a published exercise can't be changed, but its duplicate can" with test_tabs {
  play(() => {
    senior = signed_in("admin")
    id = published(senior)
    first = copy senior.send(Server.entries.list(id))[0]
    refusals = [
      senior.post_call(Server.entries.add(id, first.entry)),
      senior.post_call(
        Server.entries.update(id, first.id, calls.Edit.of(first.entry, four_entries()[1]))
      ),
      senior.post_call(Server.entries.remove(id, Seen.of(first))),
      senior.post_call(Server.exercises.update(id, calls.Edit.of(march(), march(1)))),
      senior.post_call(Server.exercises.delete(seen_now(senior, id))),
    ]
    expect refusals.all(reply => reply.contains("has been published"))

    tab = senior.open_tab("/exercises/{id}")
    for step in ["More", "Duplicate as a new draft", "Remove slip 1", "Remove"] { tab.click(step) }
    expect tab.title() == "Bond 1 (copy)" and row_texts(tab, "entries").size == 3
    expect senior.send(Server.entries.list(id)).size == 4
  })
}

test "a draft isn't published by a trainee, or by someone who hasn't seen its latest entry" {
  play(() => {
    senior = signed_in("admin")
    id = drafted(senior)
    opening = Server.publishing.open(seen_now(senior, id))
    expect joined("ann").send(opening) fails e and e.kind is :forbidden
    senior.send(Server.entries.add(id, four_entries()[0]))
    expect senior.send(opening) fails e and e.code == "changed_elsewhere"
  })
}
