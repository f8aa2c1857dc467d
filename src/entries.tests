import test_tabs
import server/scenarios { TestClient, kill }
import ../share/entry { Changes }
import ../share/exercise { Details }
import ../share/movement { Day, Direction, Movement, Name }
import ./account { joined, signed_in }
import ./desk
import ./exercises
import ./fixtures { four_entries, march, slip }
import ./main { play }
import ./page_reading { row_texts }
import ./senior_steps { drafted, publish }

with scenarios

test "entries are in order of day, with a day's receipts before its removals" {
  play(() => {
    senior = signed_in("admin")
    id = drafted(senior)
    late = Entry { slip: slip(9, :receipt, 5, 40), changes: Changes { day: 30 } }
    senior.send(Server.entries.add(id, late))
    listed = senior.send(Server.entries.list(id))
    expect listed.map(it => "{it.entry.slip.litres}")
      == ["1250.00", "5.00", "400.00", "200.00", "100.00"]
  })
}

// Its wrong version is on the first of the month, which mustn't move it.
fn cask(lot: Name, day: Day, direction: Direction = :receipt) -> Entry {
  Entry { slip: Movement { ..slip(day, direction, 5, 40), lot }, changes: Changes { day: 1 } }
}

fn lots(senior: TestClient, id: Str) -> Text {
  senior.send(Server.entries.list(id)).map(it => it.entry.slip.lot).join(" ")
}

// Replaces the entry that has the same cask mark.
fn rewrite(senior: TestClient, id: Str, entry: Entry) {
  listed = senior.send(Server.entries.list(id))
  saved = listed.first_where(it => it.entry.slip.lot == entry.slip.lot) else panic("no such cask")
  _ = senior.send(Server.entries.update(id, saved.id, Edit.of(saved.entry, entry)))
}

// A short list is sorted in another way, so this one is long.
test "lines with the same day and direction stay as entered, in a duplicate and in a copy" {
  play(() => {
    (senior, ann) = (signed_in("admin"), joined("ann"))
    casks = List.filled_by(30, i => {
      cask("C-{i * 7 % 30}", 9, if i % 3 == 0 { :removal } else { :receipt })
    })

    receipts = casks.filter(it => it.slip.direction is :receipt)
    removals = casks.filter(it => it.slip.direction is :removal)
    expected = (receipts + removals).map(it => it.slip.lot).join(" ")

    original = drafted(senior, march(), casks)
    for id in [copy original, senior.send(Server.exercises.duplicate(original))] {
      expect lots(senior, id) == expected
      publish(senior, id)
      ann.send(Server.desk.start(id))
      lines = ann.send(Server.desk.my_sheet(id)).lines
      expect lines.map(line => line.written.lot).join(" ") == expected
    }
  })
}

test "an edited entry goes by when it was first entered, in a duplicate too" {
  play(() => {
    senior = signed_in("admin")
    var id = drafted(senior, march(), [cask("M", 9), cask("Z", 20), cask("A", 9), cask("K", 3)])
    if each(false, true) { id = senior.send(Server.exercises.duplicate(id)) }

    rewrite(senior, id, Entry { ..cask("M", 9), lesson: "Edited" })
    expect lots(senior, id) == "K M A Z"
    rewrite(senior, id, cask("M", 9, :removal))
    expect lots(senior, id) == "K A M Z"
    for lot in ["K", "Z", "M"] { rewrite(senior, id, cask(lot, 9)) }
    expect lots(senior, id) == "M Z A K"
  })
}

test "a later entry comes after an earlier one, even if the clock went back during a restart" {
  play(() => {
    senior = signed_in("admin")
    id = drafted(senior, march(), [cask("M", 9), cask("Z", 9)])
    kill()
    scenarios.main_host().move_clock(-1h)
    scenarios.start([])
    senior.send(Server.entries.add(id, cask("A", 9)))
    expect lots(senior, id) == "M Z A"
  })
}

test "neither version of an entry can have a day that the month lacks" {
  play(() => {
    (senior, february) =
      (signed_in("admin"), Details { ..march(), period: Period { month: 2, year: 2026 } })
    (day, wrong_day) = each((29, 28), (28, 29))
    entry = Entry { slip: slip(day, :receipt, 5, 40), changes: Changes { day: wrong_day } }
    id = drafted(senior, february, [])
    expect senior.send(Server.entries.add(id, entry)) fails e
      and e.message == "February 2026 has no day 29."

    senior.send(Server.entries.add(id, cask(entry.slip.lot, 9)))
    expect rewrite(senior, id, entry) fails e and e.message == "February 2026 has no day 29."

    moving = Server.exercises.update(drafted(senior), Edit.of(march(), february))
    expect senior.send(moving) fails e and e.message.contains("has no day 31")
  })
}

test "either version of an entry may have a rare character, unless it could reorder the rest" {
  play(() => {
    senior = signed_in("admin")
    id = drafted(senior, march(), [cask("C–1\u{a0}Mòr’s", 9)])
    harmless: List<Name> = [
      "C\u{2011}2",
      "C\u{2212}2",
      "C-\u{202f}2",
      "C-\u{feff}2",
      "Baird\u{2bc}s",
    ]
    reordering: List<Name> = ["C-\u{202e}12", "\u{202b}1 2", "\u{2067}1 2", "C\u{200f}1 2"]
    for name in harmless + reordering {
      for entry in [cask(name, 9), Entry { ..cask("C-1", 9), changes: Changes { party: name } }] {
        saved = copy senior.send(Server.entries.list(id))[0]
        for reply in [
          senior.post_call(Server.entries.add(id, entry)),
          senior.post_call(Server.entries.update(id, saved.id, Edit.of(saved.entry, entry))),
        ] {
          expect if harmless.has(name) {
            reply.status() == 200
          } else {
            reply.contains("right-to-left")
          }
        }
      }
    }
  })
}

test "a wrong version can't differ from its slip by a character that nobody can see" {
  play(() => {
    senior = signed_in("admin")
    id = drafted(senior, march(), [])
    lot: Name = each("C-2\u{200d}1", "C-21\u{fe0f}", "C\u{2043}21")
    adding = Server.entries.add(id, Entry { ..cask("C-21", 9), changes: Changes { lot } })
    expect senior.send(adding) fails e and e.kind is :invalid
  })
}

test "no part of a wrong version may differ from its slip and still read the same" {
  for (usual, rare) in lookalikes.alike_names() {
    for (right, wrong) in [(usual, rare), (rare, usual)] {
      named = Movement { ..slip(9, :receipt, 5, 40), party: right, lot: right }
      if named.same_for_planting(Movement { ..named, lot: wrong }) { continue }
      for changes in [Changes { party: wrong }, Changes { lot: wrong, day: 1 }] {
        expect check_names(Entry { slip: named, changes }) fails _
      }
    }
  }
}

test "an entry that someone has just edited isn't overwritten or removed" {
  play(() => {
    senior = signed_in("admin")
    id = drafted(senior)
    seen = copy senior.send(Server.entries.list(id))[0]
    _ = senior.send(Server.entries.update(id, seen.id, Edit.of(seen.entry, four_entries()[1])))
    late = Server.entries.update(id, seen.id, Edit.of(seen.entry, four_entries()[2]))
    expect senior.send(late) fails e and e.code == "changed_elsewhere"
    expect senior.send(Server.entries.remove(id, Seen.of(seen))) fails e
      and e.code == "changed_elsewhere"
  })
}

test "a trainee can't read or write entries" {
  play(() => {
    (ann, id) = (joined("ann"), drafted(signed_in("admin")))
    expect ann.send(Server.entries.list(id)) fails e and e.kind is :forbidden
    expect ann.send(Server.entries.add(id, four_entries()[0])) fails e and e.kind is :forbidden
  })
}

// ## Through the page

test "the entries are listed with the true balances, and can be edited and removed" with test_tabs {
  play(() => {
    senior = signed_in("admin")
    tab = senior.open_tab("/exercises/{drafted(senior)}")
    expect row_texts(tab, "entries") == [
      "1|2 Mar|From Still house C-2|1250.00|60.0%|1,750.00|Swapped digits 1520.00 for 1250.00|",
      "2|9 Mar|To Bottling hall C-9|400.00|50.0%|1,550.00|Wrong column In for Out|",
      "3|16 Mar|From Still house C-16|200.00|70.0%|1,690.00|Slipped decimal 20.00 for 200.00|",
      "4|31 Mar|To Bottling hall C-31|100.00|50.0%|1,640.00|Wrong strength 56.0 for 50.0|",
    ]

    tab.click("Remove slip 1")
    tab.click("Remove")
    tab.click("Edit slip 1")
    tab.type("Bulk litres", "1,600")
    tab.click("Save")
    tab.click("Edit details")
    tab.type("Opening balance (LPA)", "900")
    tab.click("Save")
    expect row_texts(tab, "entries")[0]
      == "1|9 Mar|To Bottling hall C-9|1600.00|50.0%|100.00|Wrong column In for Out|"
  })
}

test "an entry needs a wrong version, which can be suggested" with test_tabs {
  play(() => {
    senior = signed_in("admin")
    tab = senior.open_tab("/exercises/{drafted(senior, march(), [])}")
    tab.click("Add entries")
    tab.type("Day", "4")
    tab.type("From or to", "Still house")
    tab.type("Cask or lot", "V-7")
    tab.type("Bulk litres", "245")
    tab.type("Strength (%)", "63.5")
    tab.type("Wrong name", "STILL HOUSE")
    tab.click("Add and start another")
    expect tab.is_visible("The wrong version has to differ from the slip.")

    tab.click("Suggest: Swapped digits")
    tab.click("Add and start another")
    expect tab.value("Day") == "" and tab.is_focused("Day")
    tab.click("Close")
    expect row_texts(tab, "entries")
      == ["1|4 Mar|From Still house V-7|245.00|63.5%|1,155.58|Swapped digits 254.00 for 245.00|"]
  })
}
