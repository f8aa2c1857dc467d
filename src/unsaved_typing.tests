// A correction that's typed but not saved is kept, and the hand-in waits for it.
import test_tabs { BrowserTab, css }
import server/scenarios { wait }
import ../share/exercise { Round }
import ../share/marks { Mark }
import ../share/movement { Movement }
import ./account { joined, signed_in }
import ./desk
import ./fixtures { four_entries, march, misspelt }
import ./main { play }
import ./senior_steps { published, published_sample }
import ./trainee_steps { finished, mark_line, marks_now, started, trainee_dealt }

with scenarios, test_tabs

// Whether the hand-in has been refused for this line's typing, with its question gone or never
// asked.
fn waits_for_line(tab: BrowserTab, number: Int) -> Bool {
  refusal = "Save the correction that you've typed for line {number}, or discard it"
  tab.has_text(css("body"), refusal)
    and not tab.is_visible("Hand it in")
    and not tab.is_visible("Handed in")
}

// ## In one tab

test "a correction that's typed but not saved holds up the hand-in" {
  play(() => {
    _ = published(signed_in("admin"))
    tab = joined("ann").open_tab("/")
    for step in ["Start Bond 1", "Line 4", "Flag this line"] { tab.click(step) }
    tab.type("Day", "7")
    tab.click("Hand in")
    expect waits_for_line(tab, 4)
    for step in ["Save correction", "Hand in", "Hand it in"] { tab.click(step) }
    expect tab.is_visible("Handed in")
  })
}

test "a correction that's typed but not saved outlasts a look at another line" {
  play(() => {
    _ = published(signed_in("admin"))
    tab = joined("ann").open_tab("/")
    for step in ["Start Bond 1", "Flag this line"] { tab.click(step) }
    tab.type("Day", "7")
    for step in ["Save correction", "Line 1"] { tab.click(step) }
    tab.type("Day", "8")
    for step in ["Line 2", "Hand in"] { tab.click(step) }
    expect waits_for_line(tab, 1)
    tab.click("Line 1")
    expect tab.value("Day") == "8"
  })
}

test "the hand-in names the lowest line that has typing, until none has" {
  play(() => {
    _ = published_sample(signed_in("admin"))
    tab = joined("ann").open_tab("/")
    tab.click("Start Warehouse No. 2")
    for (number, day) in [(9, "7"), (3, "8")] {
      for step in ["Line {number}", "Flag this line"] { tab.click(step) }
      tab.type("Day", day)
    }

    tab.click("Hand in")
    expect waits_for_line(tab, 3) and not waits_for_line(tab, 9)
    for step in ["Save correction", "Hand in"] { tab.click(step) }
    expect waits_for_line(tab, 9)
    for step in ["Line 9", "Remove flag", "Hand in"] { tab.click(step) }
    expect tab.is_visible("Hand it in")
      and tab.is_visible("You haven't checked 15 lines. You can't change anything afterwards.")
  })
}

type Detour = next_slip | previous_slip | by_key | other_flag | reload_elsewhere | first_screen

fn leave_line(tab: BrowserTab, detour: Detour) {
  match detour {
    :next_slip => tab.click("Next slip")
    :previous_slip => tab.click("Previous slip")
    :by_key => tab.press_in("Save correction", "j")
    :other_flag => for step in ["Line 4", "Flag this line"] { tab.click(step) }
    :reload_elsewhere => {
      tab.click("Line 4")
      tab.reload()
    }
    :first_screen => for step in ["Exercises", "Continue Bond 1"] { tab.click(step) }
  }
}

test "however a trainee leaves a line, what they typed is kept, and nothing is handed in without it" {
  set_time_limit(2m)
  play(() => {
    (ann, id) = (joined("ann"), published(signed_in("admin")))
    tab = ann.open_tab("/")
    for step in ["Start Bond 1", "Line 2", "Flag this line"] { tab.click(step) }

    // The first is a new correction, and each of the rest amends the one before.
    for detour in Detour.all {
      day = 20 + Int(detour)
      tab.type("Day", "{day}")
      leave_line(tab, detour)
      tab.click("Hand in")
      expect waits_for_line(tab, 2)
      for step in ["Line 2", "Save correction", "Line 2"] { tab.click(step) }
      expect marks_now(ann, id)[1].correction()?.day == day
    }

    // Taking a flag away gives up what was typed for it.
    tab.type("Day", "7")
    for step in ["Remove flag", "Flag this line"] { tab.click(step) }
    expect tab.value("Day") == "9"
    for step in ["Hand in", "Hand it in"] { tab.click(step) }
    expect tab.is_visible("Handed in")
  })
}

test "no correction can be typed while the hand-in is on its way, and one can if it fails" {
  play(() => {
    _ = published(signed_in("admin"))
    tab = joined("ann").open_tab("/")
    for step in ["Start Bond 1", "Flag this line", "Hand in"] { tab.click(step) }
    tab.set_network(:offline)
    tab.click("Hand it in")
    expect tab.count(css("[inert] form.correction")) == 1
    wait(45s)
    tab.set_network(:ok)
    tab.type("Day", "7")
    expect tab.count(css("[inert]")) == 0 and not tab.is_visible("Handed in")
  })
}

// ## In other tabs, and at other addresses

test "typing in a second tab holds up a hand-in whose question was already open" {
  play(() => {
    id = published(signed_in("admin"), march(2, title: "Cask store"), misspelt())
    ann = trainee_dealt(id, [1, 2])
    first = ann.open_tab("/ledgers/{id}?line=2")
    first.click("Flag this line")
    first.type("Bulk litres", "1206")
    for step in ["Save correction", "Hand in"] { first.click(step) }

    second = ann.open_tab("/ledgers/{id}?line=2")
    second.type("Bulk litres", "1260")
    first.click("Hand it in")
    expect ann.send(Server.desk.my_sheet(id)).handed_in is none and waits_for_line(first, 2)

    second.click("Save correction")
    wait(1s)
    for step in ["Hand in", "Hand it in"] { first.click(step) }
    expect first.texts(css("[aria-label=Caught] h3")) == ["Line 2: Swapped digits"]
  })
}

test "typing at an address that ends in a slash is there at the usual one" {
  play(() => {
    (ann, id) = (joined("ann"), published(signed_in("admin")))
    _ = started(ann, id)
    tab = ann.open_tab("/ledgers/{id}/")
    tab.click("Flag this line")
    tab.type("Day", "7")
    for step in ["Exercises", "Continue Bond 1", "Hand in"] { tab.click(step) }
    expect waits_for_line(tab, 1) and tab.value("Day") == "7"
  })
}

test "typing holds up the hand-in even if another device has removed its flag" {
  play(() => {
    (ann, id) = (joined("ann"), published(signed_in("admin")))
    _ = started(ann, id)
    closed = ann.open_tab("/ledgers/{id}")
    closed.click("Flag this line")
    closed.type("Day", "7")
    closed.close()
    mark_line(ann, id, 1, :unchecked)

    tab = ann.open_tab("/ledgers/{id}")
    tab.click("Hand in")
    expect waits_for_line(tab, 1)
      and tab.has_text(css("aside"), "Flag the line to save or discard it")
    for step in ["Flag this line", "Save correction", "Hand in", "Hand it in"] { tab.click(step) }
    expect tab.is_visible("Handed in") and marks_now(ann, id)[0].correction()?.day == 7
  })
}

type Spelling = usual | slash_on_end | round_in_full | round_with_a_zero
type Timing = before_hand_in | during_its_question
type Since = nothing_else | tab_closed | line_left | unflagged_elsewhere | ticked_elsewhere
type Ending = saved | discarded

data Typing {
  is_later_round: Bool,
  is_amendment: Bool,
  spelling: Spelling,
  timing: Timing,
  since: Since,
  ending: Ending,
}

// Ann types a correction for line 2 in one tab, and tries to hand in from another.
fn expect_hand_in_to_wait(typing: Typing) {
  play(() => {
    (ann, id) = (joined("ann"), published(signed_in("admin"), march(1)))
    round: Round = if typing.is_later_round { 2 } else { 1 }
    if round == 2 { _ = finished(ann, id) }
    _ = started(ann, id, round: round)
    earlier = Movement { ..four_entries()[1].slip, day: 6 }
    mark_line(
      ann,
      id,
      2,
      if typing.is_amendment { :corrected(earlier) } else { :flagged },
      round: round,
    )

    usual: Text = if round == 1 { "/ledgers/{id}" } else { "/ledgers/{id}/rounds/2" }
    first = ann.open_tab(usual)
    if typing.timing is :during_its_question { first.click("Hand in") }
    second = ann.open_tab(match typing.spelling {
      :usual => usual
      :slash_on_end => "{usual}/"
      :round_in_full => "/ledgers/{id}/rounds/{round}"
      :round_with_a_zero => "/ledgers/{id}/rounds/0{round}"
    })

    second.click("Line 2")
    second.type("Day", "7")
    match typing.since {
      :nothing_else => {}
      :tab_closed => second.close()
      :line_left => second.click("Next slip")
      :unflagged_elsewhere => mark_line(ann, id, 2, :unchecked, round: round)
      :ticked_elsewhere => mark_line(ann, id, 2, :ticked, round: round)
    }

    wait(1s)
    first.click(if typing.timing is :during_its_question { "Hand it in" } else { "Hand in" })
    expect ann.send(Server.desk.my_sheet(id, round: round)).handed_in is none
    expect waits_for_line(first, 2)

    // The tab that's held up can get to the typing, whatever became of the other.
    first.click("Line 2")
    if first.is_visible("Flag this line") { first.click("Flag this line") }
    if first.is_visible("Continue here") { first.click("Continue here") }
    expect first.value("Day") == "7"
    first.click(if typing.ending is :saved { "Save correction" } else { "Discard" })
    if first.is_visible("Keep mine") {  // The correction that it amended has gone since.
      for step in ["Keep mine", "Save correction"] { first.click(step) }
    }

    wait(1s)
    for step in ["Hand in", "Hand it in"] { first.click(step) }
    expect first.is_visible("Handed in")
    expect (marks_now(ann, id, round: round)[1].correction()?.day == 7) == (typing.ending is :saved)
  })
}

test "nothing is handed in until the browser's typing is saved or discarded" (typing: Typing) {
  set_time_limit(2m)
  expect_hand_in_to_wait(typing)
}

// ## In other rounds

test "a round's own typing holds up its hand-in, by whichever address it's opened" {
  play(() => {
    (ann, id) = (joined("ann"), published_sample(signed_in("admin")))
    round = each(1, 2)
    if round == 2 { _ = finished(ann, id) }
    _ = started(ann, id, round: round)
    tab = ann.open_tab("/")
    for step in ["Continue Warehouse No. 2", "Flag this line"] { tab.click(step) }
    tab.type("Day", "7")
    tab.visit("/ledgers/{id}/rounds/{round}")
    expect tab.value("Day") == "7"
    tab.click("Hand in")
    expect waits_for_line(tab, 1)
  })
}

test "typing that was left in round 1 doesn't reach round 2, or hold up its hand-in" {
  play(() => {
    (ann, id) = (joined("ann"), published_sample(signed_in("admin")))
    _ = started(ann, id)
    laptop = ann.open_tab("/ledgers/{id}", browser: "laptop")
    laptop.click("Flag this line")
    laptop.type("Cask or lot", "Left unsaved")
    laptop.click("Line 2")
    laptop.set_network(:offline)

    phone = ann.open_tab("/ledgers/{id}", browser: "phone")
    for step in ["Hand in", "Hand it in"] { phone.click(step) }
    phone.double_click("Go again at Warehouse No. 2")
    expect phone.address() == "/ledgers/{id}/rounds/2" and scenarios.stored_rows("copies").size == 2

    laptop.click("It agrees")
    laptop.set_network(:ok)
    wait(45s)
    expect laptop.has_text(css("body"), "already handed this in")
    expect marks_now(ann, id, round: 2) == List.filled(16, Mark.unchecked)

    for step in ["Round 2 of Warehouse No. 2", "Flag this line"] { laptop.click(step) }
    expect laptop.value("Cask or lot") == "26/1041"
      and not laptop.has_text(css("body"), "Left unsaved")
    for step in ["Hand in", "Hand it in"] { laptop.click(step) }
    expect laptop.is_visible("Handed in")
  })
}

// ## From an earlier release

// This is what an earlier release stored, for a 7 typed as line 1's day at PATH.
const older_draft: Text = `{"id":"ae4892be-dc21-467c-a482-86268acec18b","place":"PATH#line 1",`
  + `"path":"PATH","key":"1[]","presets":[],"changes":[[["day"],"{\"kind\":\"number\",`
  + `\"isOptional\":false,\"names\":[],\"parts\":[],\"rowKey\":null,\"hasPassword\":false}",`
  + `[0,"2","2",null,false,[]],[0,"7","7",null,false,[]]]],`
  + `"fields":{"day":[{"label":"Day","text":"7"}]},"changedAt":1803891600000}`

test "typing that an earlier release kept holds up the hand-in, and can be saved" {
  play(() => {
    (ann, id) = (joined("ann"), published(signed_in("admin")))
    _ = started(ann, id)
    mark_line(ann, id, 1, :flagged)
    tab = ann.open_tab("/")
    stored = older_draft.replace("PATH", each("/ledgers/{id}", "/ledgers/{id}/"))
    tab.store(:unsent, "stet-draft/ae4892be-dc21-467c-a482-86268acec18b", stored)
    tab.visit("/ledgers/{id}")
    tab.click("Hand in")
    expect waits_for_line(tab, 1)
    for step in ["Save correction", "Hand in", "Hand it in"] { tab.click(step) }
    expect tab.is_visible("Handed in") and marks_now(ann, id)[0].correction()?.day == 7
  })
}
