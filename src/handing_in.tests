// A hand-in is of the marks that its trainee saw, and is final. That it waits for unsaved typing is
// in unsaved_typing.tests.
import calls { Seen }
import tasks
import test_tabs { css }
import server/scenarios { wait }
import ./account { joined, signed_in }
import ./desk
import ./main { play }
import ./senior_steps { close_exercise, published }
import ./trainee_steps { hand_in_now, mark_line, marks_now, started }

with scenarios, test_tabs

test "a copy can be finished after its exercise closes, but not changed after hand-in" {
  play(() => {
    (senior, ann) = (signed_in("admin"), joined("ann"))
    id = published(senior)
    _ = started(ann, id)
    close_exercise(senior, id)
    mark_line(ann, id, 1, :ticked)
    hand_in_now(ann, id)
    expect mark_line(ann, id, 1, :flagged) fails e and e.message.contains("already handed")
    expect hand_in_now(ann, id) fails e and e.message.contains("already handed")
  })
}

test "a screen that's behind can't overwrite a mark, or hand in" {
  play(() => {
    (ann, id) = (joined("ann"), published(signed_in("admin")))
    _ = started(ann, id)
    behind = marks_now(ann, id)
    mark_line(ann, id, 2, :flagged)
    expect ann.send(Server.desk.set_mark(id, 2, Seen.of(:unchecked), :ticked)) fails e
      and e.message.contains("somewhere else")
    expect ann.send(Server.desk.hand_in(id, Seen.of(behind))) fails e
      and e.message.contains("have just changed")
    expect marks_now(ann, id) == [:unchecked, :flagged, :unchecked, :unchecked]
  })
}

test "of a mark and a hand-in that race, just one is saved" {
  play(() => {
    (ann, id) = (joined("ann"), published(signed_in("admin")))
    _ = started(ann, id)
    racing = [
      Server.desk.set_mark(id, 1, Seen.of(:unchecked), :flagged),
      Server.desk.hand_in(id, Seen.of(marks_now(ann, id))),
    ]
    _ = simulate(only: [], () => tasks.map_index(2, i => ann.post_call(racing[i])))
    saved = ann.send(Server.desk.my_sheet(id))
    expect (saved.lines[0].mark is :flagged) == (saved.handed_in is none)
  })
}

// ## Through the page

test "a hand-in is stopped once if another device has changed a mark meanwhile" {
  play(() => {
    (ann, id) = (joined("ann"), published(signed_in("admin")))
    tab = ann.open_tab("/")
    for step in ["Start Bond 1", "It agrees", "Line 1", "Remove tick", "Hand in"] {
      tab.click(step)
    }

    mark_line(ann, id, 2, :flagged)
    wait(15s)
    tab.click("Hand it in")
    expect tab.has_text(css("body"), "has changed since") and not tab.is_visible("Handed in")
    for step in ["Hand in", "Hand it in"] { tab.click(step) }
    expect tab.is_visible("Handed in")
    expect marks_now(ann, id) == [:unchecked, :flagged, :unchecked, :unchecked]
  })
}

test "a hand-in that was held up is still stopped by a mark that changes during its question" {
  play(() => {
    (ann, id) = (joined("ann"), published(signed_in("admin")))
    tab = ann.open_tab("/")
    for step in ["Start Bond 1", "Flag this line"] { tab.click(step) }
    tab.type("Day", "7")
    for step in ["Hand in", "Save correction", "Hand in"] { tab.click(step) }
    mark_line(ann, id, 3, :flagged)
    wait(15s)
    tab.click("Hand it in")
    expect tab.has_text(css("body"), "have just changed") and not tab.is_visible("Handed in")
  })
}

test "a correction and a hand-in get through a bad connection" {
  play(() => {
    (ann, id) = (joined("ann"), published(signed_in("admin")))
    _ = started(ann, id)
    tab = ann.open_tab("/ledgers/{id}")
    tab.click("Flag this line")
    tab.type("Day", "7")
    tab.set_network(each(:lost_request(1), :lost_reply(1)))
    tab.click("Save correction")
    wait(45s)
    tab.click("Hand in")
    tab.set_network(:lost_reply(1))
    tab.click("Hand it in")
    wait(45s)
    saved = ann.send(Server.desk.my_sheet(id))
    expect saved.handed_in is not none and saved.lines[0].mark.correction()?.day == 7
    expect not tab.has_text(css("body"), "already") and not tab.is_visible("Hand in")
  })
}
