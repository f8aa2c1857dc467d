import server/scenarios
import ../share/entry { Changes }
import ./account { joined, signed_in }
import ./exercises
import ./fixtures { drafted, four_entries, march, slip }
import ./main { play }

with scenarios

test "entries are in order of day, with a day's receipts before its removals" {
  play(() => {
    senior = signed_in("admin")
    id = drafted(senior)
    late = Entry { slip: slip(9, :receipt, 5, 40), changes: Changes { day: 30 } }
    senior.send(Server.entries.add(id, late))
    listed = senior.send(Server.entries.list(id))
    expect listed.map(it => "{it.entry.slip.litres}")
      == ["1250.00", "5.00", "400.00", "200.00", "100.00"]
  })
}

test "neither version of an entry can have a day that the month lacks" {
  play(() => {
    (senior, february) = (signed_in("admin"), Details { ..march(), month: 2 })
    (day, wrong_day) = each((29, 28), (28, 29))
    entry = Entry { slip: slip(day, :receipt, 5, 40), changes: Changes { day: wrong_day } }
    id = senior.send(Server.exercises.create(february))
    expect senior.send(Server.entries.add(id, entry)) fails e
      and e.message == "February 2026 has no day 29."

    moving = Server.exercises.update(drafted(senior), Edit.of(march(), february))
    expect senior.send(moving) fails e and e.message.contains("has no day 31")
  })
}

test "an entry that someone has just edited isn't overwritten or removed" {
  play(() => {
    senior = signed_in("admin")
    id = drafted(senior)
    seen = copy senior.send(Server.entries.list(id))[0]
    _ = senior.send(Server.entries.update(id, seen.id, Edit.of(seen.entry, four_entries()[1])))
    late = Server.entries.update(id, seen.id, Edit.of(seen.entry, four_entries()[2]))
    expect senior.send(late) fails e and e.code == "changed_elsewhere"
    expect senior.send(Server.entries.remove(id, Seen.of(seen))) fails e
      and e.code == "changed_elsewhere"
  })
}

test "a trainee can't read or write entries" {
  play(() => {
    (ann, id) = (joined("ann"), drafted(signed_in("admin")))
    expect ann.send(Server.entries.list(id)) fails e and e.kind is :forbidden
    expect ann.send(Server.entries.add(id, four_entries()[0])) fails e and e.kind is :forbidden
  })
}
