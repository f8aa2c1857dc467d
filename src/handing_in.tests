// A hand-in waits for any correction that the browser holds but hasn't saved.
import test_tabs { BrowserTab, css }
import server/scenarios { wait }
import ../share/exercise { Round }
import ../share/movement { Movement }
import ./account { joined, signed_in }
import ./desk
import ./fixtures { four_entries, march, misspelt }
import ./main { play }
import ./senior_steps { published }
import ./trainee_steps { finished, mark_line, marks_now, started, trainee_dealt }

with scenarios, test_tabs

fn waits_for_line(tab: BrowserTab, number: Int) -> Bool {
  tab.has_text(css("body"), "Save the correction that you've typed for line {number}")
    and not tab.is_visible("Handed in")
}

test "typing in a second tab holds up a hand-in whose question was already open" {
  play(() => {
    id = published(signed_in("admin"), march(2, title: "Cask store"), misspelt())
    ann = trainee_dealt(id, [1, 2])
    first = ann.open_tab("/ledgers/{id}?line=2")
    first.click("Flag this line")
    first.type("Bulk litres", "1206")
    for step in ["Save correction", "Hand in"] { first.click(step) }

    second = ann.open_tab("/ledgers/{id}?line=2")
    second.type("Bulk litres", "1260")
    first.click("Hand it in")
    expect ann.send(Server.desk.my_sheet(id)).handed_in is none and waits_for_line(first, 2)

    second.click("Save correction")
    wait(1s)
    for step in ["Hand in", "Hand it in"] { first.click(step) }
    expect first.texts(css("[aria-label=Caught] h3")) == ["Line 2: Swapped digits"]
  })
}

test "typing at an address that ends in a slash is there at the usual one" {
  play(() => {
    (ann, id) = (joined("ann"), published(signed_in("admin")))
    _ = started(ann, id)
    tab = ann.open_tab("/ledgers/{id}/")
    tab.click("Flag this line")
    tab.type("Day", "7")
    for step in ["Exercises", "Continue Bond 1", "Hand in"] { tab.click(step) }
    expect waits_for_line(tab, 1) and tab.value("Day") == "7"
  })
}

test "typing holds up the hand-in even if another device has removed its flag" {
  play(() => {
    (ann, id) = (joined("ann"), published(signed_in("admin")))
    _ = started(ann, id)
    closed = ann.open_tab("/ledgers/{id}")
    closed.click("Flag this line")
    closed.type("Day", "7")
    closed.close()
    mark_line(ann, id, 1, :unchecked)

    tab = ann.open_tab("/ledgers/{id}")
    tab.click("Hand in")
    expect waits_for_line(tab, 1)
      and tab.has_text(css("aside"), "Flag the line to save or discard it")
    for step in ["Flag this line", "Save correction", "Hand in", "Hand it in"] { tab.click(step) }
    expect tab.is_visible("Handed in") and marks_now(ann, id)[0].correction()?.day == 7
  })
}

type Spelling = usual | slash_on_end | round_in_full | round_with_a_zero
type Timing = before_hand_in | during_its_question
type Since = nothing_else | tab_closed | line_left | unflagged_elsewhere | ticked_elsewhere
type Ending = saved | discarded

data Typing {
  is_later_round: Bool,
  is_amendment: Bool,
  spelling: Spelling,
  timing: Timing,
  since: Since,
  ending: Ending,
}

// Ann types a correction for line 2 in one tab, and tries to hand in from another.
fn expect_hand_in_to_wait(typing: Typing) {
  play(() => {
    (ann, id) = (joined("ann"), published(signed_in("admin"), march(1)))
    round: Round = if typing.is_later_round { 2 } else { 1 }
    if round == 2 { _ = finished(ann, id) }
    _ = started(ann, id, round: round)
    earlier = Movement { ..four_entries()[1].slip, day: 6 }
    mark_line(
      ann,
      id,
      2,
      if typing.is_amendment { :corrected(earlier) } else { :flagged },
      round: round,
    )

    usual: Text = if round == 1 { "/ledgers/{id}" } else { "/ledgers/{id}/rounds/2" }
    first = ann.open_tab(usual)
    if typing.timing is :during_its_question { first.click("Hand in") }
    second = ann.open_tab(match typing.spelling {
      :usual => usual
      :slash_on_end => "{usual}/"
      :round_in_full => "/ledgers/{id}/rounds/{round}"
      :round_with_a_zero => "/ledgers/{id}/rounds/0{round}"
    })

    second.click("Line 2")
    second.type("Day", "7")
    match typing.since {
      :nothing_else => {}
      :tab_closed => second.close()
      :line_left => second.click("Next slip")
      :unflagged_elsewhere => mark_line(ann, id, 2, :unchecked, round: round)
      :ticked_elsewhere => mark_line(ann, id, 2, :ticked, round: round)
    }

    wait(1s)
    first.click(if typing.timing is :during_its_question { "Hand it in" } else { "Hand in" })
    expect ann.send(Server.desk.my_sheet(id, round: round)).handed_in is none
    expect waits_for_line(first, 2) and not first.is_visible("Hand it in")

    // The tab that's held up can get to the typing, whatever became of the other.
    first.click("Line 2")
    if first.is_visible("Flag this line") { first.click("Flag this line") }
    if first.is_visible("Continue here") { first.click("Continue here") }
    expect first.value("Day") == "7"
    first.click(if typing.ending is :saved { "Save correction" } else { "Discard" })
    if first.is_visible("Keep mine") {  // The correction that it amended has gone since.
      for step in ["Keep mine", "Save correction"] { first.click(step) }
    }

    wait(1s)
    for step in ["Hand in", "Hand it in"] { first.click(step) }
    expect first.is_visible("Handed in")
    expect (marks_now(ann, id, round: round)[1].correction()?.day == 7) == (typing.ending is :saved)
  })
}

test "nothing is handed in until the browser's typing is saved or discarded" (typing: Typing) {
  set_time_limit(2m)
  expect_hand_in_to_wait(typing)
}

test "no correction can be typed while the hand-in is on its way, and one can if it fails" {
  play(() => {
    _ = published(signed_in("admin"))
    tab = joined("ann").open_tab("/")
    for step in ["Start Bond 1", "Flag this line", "Hand in"] { tab.click(step) }
    tab.set_network(:offline)
    tab.click("Hand it in")
    expect tab.count(css("[inert] form.correction")) == 1
    wait(45s)
    tab.set_network(:ok)
    tab.type("Day", "7")
    expect tab.count(css("[inert]")) == 0 and not tab.is_visible("Handed in")
  })
}

test "a hand-in that was held up is still stopped by a mark that changes during its question" {
  play(() => {
    (ann, id) = (joined("ann"), published(signed_in("admin")))
    tab = ann.open_tab("/")
    for step in ["Start Bond 1", "Flag this line"] { tab.click(step) }
    tab.type("Day", "7")
    for step in ["Hand in", "Save correction", "Hand in"] { tab.click(step) }
    mark_line(ann, id, 3, :flagged)
    wait(15s)
    tab.click("Hand it in")
    expect tab.has_text(css("body"), "have just changed") and not tab.is_visible("Handed in")
  })
}

// This is what an earlier release stored, for a 7 typed as line 1's day at PATH.
const older_draft: Text = `{"id":"ae4892be-dc21-467c-a482-86268acec18b","place":"PATH#line 1",`
  + `"path":"PATH","key":"1[]","presets":[],"changes":[[["day"],"{\"kind\":\"number\",`
  + `\"isOptional\":false,\"names\":[],\"parts\":[],\"rowKey\":null,\"hasPassword\":false}",`
  + `[0,"2","2",null,false,[]],[0,"7","7",null,false,[]]]],`
  + `"fields":{"day":[{"label":"Day","text":"7"}]},"changedAt":1803891600000}`

test "typing that an earlier release kept holds up the hand-in, and can be saved" {
  play(() => {
    (ann, id) = (joined("ann"), published(signed_in("admin")))
    _ = started(ann, id)
    mark_line(ann, id, 1, :flagged)
    tab = ann.open_tab("/")
    stored = older_draft.replace("PATH", each("/ledgers/{id}", "/ledgers/{id}/"))
    tab.store(:unsent, "stet-draft/ae4892be-dc21-467c-a482-86268acec18b", stored)
    tab.visit("/ledgers/{id}")
    tab.click("Hand in")
    expect waits_for_line(tab, 1)
    for step in ["Save correction", "Hand in", "Hand it in"] { tab.click(step) }
    expect tab.is_visible("Handed in") and marks_now(ann, id)[0].correction()?.day == 7
  })
}
