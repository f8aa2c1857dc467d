// A trainee's copy, as they see and mark it in the page.
import test_server { NetworkMode }
import test_tabs { BrowserTab, css }
import server/scenarios { wait }
import ../share/entry { Changes, Entry }
import ./account { joined, sign_in_by_form, signed_in }
import ./entries
import ./fixtures { march, slip }
import ./main { play }
import ./page_reading { row_texts }
import ./senior_steps { drafted, publish, published, published_sample }
import ./trainee_steps { mark_line, marks_now, started, trainee_dealt }

with scenarios, test_tabs

// The whole ledger for each line that can be the only one planted, worked out by hand.
const ledgers: List<List<Text>> = [
  [
    "1|2 Mar|From Still house|C-2|1520.00|60.0|912.00||1,912.00|",
    "2|9 Mar|To Bottling hall|C-9|400.00|50.0||200.00|1,712.00|",
    "3|16 Mar|From Still house|C-16|200.00|70.0|140.00||1,852.00|",
    "4|31 Mar|To Bottling hall|C-31|100.00|50.0||50.00|1,802.00|",
  ],
  [
    "1|2 Mar|From Still house|C-2|1250.00|60.0|750.00||1,750.00|",
    "2|9 Mar|From Bottling hall|C-9|400.00|50.0|200.00||1,950.00|",
    "3|16 Mar|From Still house|C-16|200.00|70.0|140.00||2,090.00|",
    "4|31 Mar|To Bottling hall|C-31|100.00|50.0||50.00|2,040.00|",
  ],
  [
    "1|2 Mar|From Still house|C-2|1250.00|60.0|750.00||1,750.00|",
    "2|9 Mar|To Bottling hall|C-9|400.00|50.0||200.00|1,550.00|",
    "3|16 Mar|From Still house|C-16|20.00|70.0|14.00||1,564.00|",
    "4|31 Mar|To Bottling hall|C-31|100.00|50.0||50.00|1,514.00|",
  ],
  [
    "1|2 Mar|From Still house|C-2|1250.00|60.0|750.00||1,750.00|",
    "2|9 Mar|To Bottling hall|C-9|400.00|50.0||200.00|1,550.00|",
    "3|16 Mar|From Still house|C-16|200.00|70.0|140.00||1,690.00|",
    "4|31 Mar|To Bottling hall|C-31|100.00|56.0||56.00|1,634.00|",
  ],
]

const closing_balances = ["1,802.00", "2,040.00", "1,514.00", "1,634.00"]

test "each trainee's balances follow their own copy's lines, before and after a reload" {
  play(() => {
    id = published(signed_in("admin"), march(1))
    for name in ["ann", "bo", "cy", "di"] {
      trainee = joined(name)
      planted = started(trainee, id)[0] - 1
      tab = trainee.open_tab("/ledgers/{id}")
      expect row_texts(tab, "ledger") == ledgers[planted]
      expect tab.texts(css(".carried b")) == ["1,000.00 LPA", "{closing_balances[planted]} LPA"]
      tab.reload()
      expect row_texts(tab, "ledger") == ledgers[planted]
    }
  })
}

test "a line's slip is the correct one, whether or not the line is planted" {
  play(() => {
    _ = published(signed_in("admin"), march(3))
    tab = joined("ann").open_tab("/")
    tab.click("Start Bond 1")
    expect tab.texts(css(".slip h3")) == ["Receipt slip No. 001"]
      and tab.is_disabled("Previous slip")
    expect tab.texts(css(".slip dd"))
      == ["2 March 2026", "Still house", "C-2", "1250.00", "60.0% vol"]
    tab.click("Line 3")
    tab.click("Next slip")
    tab.reload()
    expect tab.texts(css(".slip h3")) == ["Removal slip No. 004"] and tab.is_disabled("Next slip")
    expect tab.texts(css(".slip dd"))
      == ["31 March 2026", "Bottling hall", "C-31", "100.00", "50.0% vol"]
  })
}

test "a trainee ticks, flags and corrects, and the ledger's own balances stay as they were" {
  play(() => {
    (ann, id) = (joined("ann"), published(signed_in("admin"), march(1)))
    planted = started(ann, id)[0]
    tab = ann.open_tab("/ledgers/{id}")
    tab.click("Flag this line")
    tab.click("Save correction")
    expect tab.has_text(css("form"), "That's what the ledger already says.")

    tab.type("Bulk litres", "1,000")
    tab.click("Save correction")
    tab.click("It agrees")
    tab.click("Flag this line")
    tab.reload()
    expect tab.texts(css(".ledger td:last-child"))
      == ["Corrected", "Agrees", "Needs a correction", ""]
    expect tab.texts(css(".ledger ins")) == ["1000.00"]
    expect tab.is_visible("3 of 4 checked, 2 flagged")
    expect tab.texts(css(".carried b"))[1] == "{closing_balances[planted - 1]} LPA"
    corrected = ["1,490.00", "1,890.00", "1,364.00", "1,484.00"][planted - 1]
    expect tab.is_visible("With your corrections, the month would close at {corrected} LPA.")

    tab.click("Hand in")
    expect tab.has_text(css("dialog"), "You haven't checked 1 line. 1 flag has no saved correction")
    tab.click("Keep checking")
    tab.click("Remove flag")
    expect tab.is_visible("2 of 4 checked, 1 flagged")
  })
}

test "the keys move among the lines and mark them, but don't undo a flag" {
  play(() => {
    (ann, id) = (joined("ann"), published(signed_in("admin")))
    tab = ann.open_tab("/")
    tab.click("Start Bond 1")
    if each(false, true) { tab.reload() }
    for key in ["t", "j", "j", "k", "f"] { tab.press(key) }
    expect tab.is_focused("Day")
    tab.press_in("Line 3", "t")
    expect marks_now(ann, id) == [:ticked, :unchecked, :flagged, :unchecked]
  })
}

test "a flag isn't dropped while the tick before it is still on its way" {
  play(() => {
    (ann, id) = (joined("ann"), published(signed_in("admin")))
    tab = ann.open_tab("/")
    tab.click("Start Bond 1")
    tab.set_network(:late_request(3s))
    for step in ["It agrees", "Next slip", "Flag this line"] { tab.click(step) }
    wait(20s)
    expect marks_now(ann, id) == [:ticked, :flagged, :unchecked, :unchecked]
  })
}

type Key = t | f | j | k
type Keys = List<Key> where it.size <= 8

// The first mark takes so long that every key is pressed before any is saved.
fn expect_every_mark_saved(keys: [Key]) {
  play(() => {
    (ann, id) = (joined("ann"), published(signed_in("admin")))
    tab = ann.open_tab("/")
    tab.click("Start Bond 1")
    tab.set_network(:late_request(20s), only: "set_mark", optional: true)
    var wanted = List.filled(4, Mark.unchecked), at = 0
    for key in keys {
      tab.press(key.name)
      match key {
        :t => if wanted[at] is not :flagged { wanted[at] = :ticked }
        :f => wanted[at] = :flagged
        :j => at = min(at + 1, 3)
        :k => at = max(at - 1, 0)
      }
    }

    wait(1m)
    expect marks_now(ann, id) == wanted
    expect not tab.has_text(css("body"), "Dismiss")

    // A tick may have moved them on, but never away from a flag that's waiting for its correction.
    if wanted[at] is :flagged { expect tab.is_visible("What should line {at + 1} say?") }
  })
}

test "every mark that's made during a slow save is saved too" (keys: Keys) {
  set_time_limit(2m)
  expect_every_mark_saved(keys)
}

test "a line can be marked again before its first mark is saved" {
  keys: List<Key> = each([:t, :f], [:f, :t], [:t, :t], [:t, :j, :t, :k, :f])
  expect_every_mark_saved(keys)
}

// A scene can slow only one request at a time, so this is set again before each mark.
fn slow_next_mark(tab: BrowserTab, delay: Duration) {
  tab.set_network(:late_request(delay), only: "set_mark", optional: true)
}

test "a flag that comes just after a tick stays on its line, and asks for the correction" {
  play(() => {
    (ann, id) = (joined("ann"), published_sample(signed_in("admin")))
    tab = ann.open_tab("/")
    tab.click("Start Warehouse No. 2")
    (uses_keys, gap) = (each(false, true), each(500ms, 100ms))
    slow_next_mark(tab, 600ms)
    if uses_keys { tab.press("t") } else { tab.click("It agrees") }
    wait(gap)
    expect tab.is_visible("Slip 1 of 16")
    slow_next_mark(tab, 600ms)
    if uses_keys { tab.press("f") } else { tab.click("Flag this line") }
    wait(10s)
    expect marks_now(ann, id)[..2] == [:flagged, :unchecked]
    expect tab.is_visible("What should line 1 say?")

    // A tick alone still moves on.
    tab.click("Line 2")
    slow_next_mark(tab, 600ms)
    tab.click("It agrees")
    wait(10s)
    expect tab.is_visible("Slip 3 of 16")
  })
}

type Act = key(Key) | save_correction | flag_on_another_device
type Tenths = Int where 1 <= it <= 8  // of a second

// `delay` is how long its save takes, and `pause` is how long the trainee then waits.
data Beat { act: Act, delay: Tenths = 6, is_reply_late: Bool = false, pause: Tenths = 5 }
type Beats = List<Beat> where it.size <= 6

fn shown_line(tab: BrowserTab) -> Int {
  tab.texts(css(".ledger [aria-current]"))[0].to_int() else panic("it's a line's number")
}

// Whenever the screen moves with nothing pressed, the line that it leaves mustn't need a
// correction, whether its flag is saved or still on its way.
fn expect_no_flag_left_behind(beats: [Beat]) {
  play(() => {
    (ann, id) = (joined("ann"), published(signed_in("admin")))
    tab = ann.open_tab("/")
    tab.click("Start Bond 1")
    var flagged = Set<Int>(), corrected = Set<Int>()
    for i, beat in beats {
      (number, delay) = (shown_line(tab), 100ms * beat.delay)
      lateness = if beat.is_reply_late {
        NetworkMode.late_reply(delay)
      } else {
        :late_request(delay)
      }

      tab.set_network(lateness, optional: true)
      match beat.act {
        :key(key) => {
          tab.press_in("Line {number}", key.name)

          // After a mark from another device, the next press is refused with a notice.
          if key is :f and not tab.has_text(css("body"), "has changed since") {
            flagged.add(number)
          }
        }
        :save_correction => if tab.is_visible("Save correction") and not corrected.has(number) {
          tab.type("Day", "7")
          tab.click("Save correction")
          corrected.add(number)
        }
        // A reply has the marks as they were when it left, so no page could know of a later flag.
        :flag_on_another_device => if not beats[..i].any(it => it.is_reply_late) {
          mark_line(ann, id, number, :flagged)
        }
      }

      for _ in 0..if i + 1 < beats.size { beat.pause } else { 40 } {
        left = shown_line(tab)
        wait(100ms)
        if shown_line(tab) == left { continue }
        expect corrected.has(left) or not flagged.has(left)
        expect tab.texts(css(".ledger td:last-child"))[left - 1] != "Needs a correction"
      }
    }
  })
}

test "the screen never moves by itself off a flag that's waiting for its correction" (
  beats: Beats,
) {
  set_time_limit(2m)
  expect_no_flag_left_behind(beats)
}

test "a flag keeps the screen on its line, whenever and wherever it's raised during a save" {
  set_time_limit(2m)
  raised = Beat { act: each(:key(:f), :flag_on_another_device) }
  (is_reply_late, pause): (Bool, Tenths) = (each(false, true), each(1, 5))
  expect_no_flag_left_behind(
    each(
      [Beat { act: :key(:t), is_reply_late, pause }, raised],
      [
        Beat { act: :key(:f), pause: 8 },
        Beat { act: :save_correction, is_reply_late, pause },
        raised,
      ],
    )
  )
}

test "a double click ticks one line, and not the next one too" {
  play(() => {
    (ann, id) = (joined("ann"), published(signed_in("admin")))
    tab = ann.open_tab("/")
    tab.click("Start Bond 1")
    tab.double_click("It agrees")
    expect marks_now(ann, id) == [:ticked, :unchecked, :unchecked, :unchecked]
  })
}

test "a figure can be typed as its slip has it, whatever the browser's language" {
  play(() => {
    (ann, id) = (joined("ann"), published(signed_in("admin")))
    tab = test_tabs.open_blank_tab()
    tab.set_language("de-DE")
    tab.visit("/")
    sign_in_by_form(tab, "ann", "a-password")
    for step in ["Start Bond 1", "Flag this line"] { tab.click(step) }
    tab.type("Day", "7")
    tab.type("Bulk litres", tab.texts(css(".slip dd"))[3])
    tab.click("Save correction")
    expect marks_now(ann, id)[0].correction()?.litres == 1250
  })
}

test "the largest exercise is dealt, shown in full and marked" {
  set_time_limit(2m)
  play(() => {
    senior = signed_in("admin")
    entry = Entry { slip: slip(1, :receipt, 1_000_000, 100), changes: Changes { day: 2 } }
    id = drafted(senior, march(20), List.filled(200, entry))
    expect senior.send(Server.entries.add(id, entry)) fails e and e.message.contains("up to 200")
    publish(senior, id)

    tab = joined("ann").open_tab("/")
    for step in ["Start Bond 1", "Line 200", "It agrees", "Hand in", "Hand it in"] {
      tab.click(step)
    }

    expect tab.count(css(".ledger tbody tr")) == 200
    expect tab.texts(css(".stats dd"))
      == ["0 of 20", "20", "0", "200,001,000.00", "This copy came to the same"]
  })
}

test "a phone repeats the line under its slip, as the ledger has it" {
  play(() => {
    id = published(signed_in("admin"), march(1))
    tab = trainee_dealt(id, [1]).open_tab("/ledgers/{id}")
    tab.resize(390, 800)
    expect tab.has_text(css(".ledger-says"), "2 Mar · From Still house · C-2")
    expect tab.has_text(css(".ledger-says"), "In: 1520.00 litres at 60.0% = 912.00 LPA")
  })
}
