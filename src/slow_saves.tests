// While marks are on their way, none is lost, and the screen leaves no flag behind.
import test_server { NetworkMode }
import test_tabs { BrowserTab, css }
import server/scenarios { wait }
import ../share/marks { Mark }
import ./account { joined, signed_in }
import ./main { play }
import ./senior_steps { published, published_sample }
import ./trainee_steps { hand_in_now, mark_line, marks_now, started }

with scenarios, test_tabs

// ## Saving every mark

test "a flag isn't dropped while the tick before it is still on its way" {
  play(() => {
    (ann, id) = (joined("ann"), published(signed_in("admin")))
    tab = ann.open_tab("/")
    tab.click("Start Bond 1")
    tab.set_network(:late_request(3s))
    for step in ["It agrees", "Next slip", "Flag this line"] { tab.click(step) }
    wait(20s)
    expect marks_now(ann, id) == [:ticked, :flagged, :unchecked, :unchecked]
  })
}

type Key = t | f | j | k
type Keys = List<Key> where it.size <= 8

// The first mark takes so long that every key is pressed before any is saved.
fn expect_every_mark_saved(keys: [Key]) {
  play(() => {
    (ann, id) = (joined("ann"), published(signed_in("admin")))
    tab = ann.open_tab("/")
    tab.click("Start Bond 1")
    tab.set_network(:late_request(20s), only: "set_mark", optional: true)
    var wanted = List.filled(4, Mark.unchecked), at = 0
    for key in keys {
      tab.press(key.name)
      match key {
        :t => if wanted[at] is not :flagged { wanted[at] = :ticked }
        :f => wanted[at] = :flagged
        :j => at = min(at + 1, 3)
        :k => at = max(at - 1, 0)
      }
    }

    wait(1m)
    expect marks_now(ann, id) == wanted
    expect not tab.has_text(css("body"), "Dismiss")

    // A tick may have moved them on, but never away from a flag that's waiting for its correction.
    if wanted[at] is :flagged { expect tab.is_visible("What should line {at + 1} say?") }
  })
}

test "every mark that's made during a slow save is saved too" (keys: Keys) {
  set_time_limit(2m)
  expect_every_mark_saved(keys)
}

test "a line can be marked again before its first mark is saved" {
  keys: List<Key> = each([:t, :f], [:f, :t], [:t, :t], [:t, :j, :t, :k, :f])
  expect_every_mark_saved(keys)
}

test "a tick that's still on its way to round 1 isn't taken for one in round 2" {
  play(() => {
    (ann, id) = (joined("ann"), published_sample(signed_in("admin")))
    tab = ann.open_tab("/")
    tab.click("Start Warehouse No. 2")
    tab.set_network(:late_request(20s), only: "set_mark")
    tab.click("It agrees")
    hand_in_now(ann, id)
    _ = started(ann, id, round: 2)
    for step in ["Exercises", "Continue Warehouse No. 2", "It agrees"] { tab.click(step) }
    wait(1m)
    expect marks_now(ann, id)[0] is :unchecked and marks_now(ann, id, round: 2)[0] is :ticked
  })
}

// ## Moving on

// A scene can slow only one request at a time, so this is set again before each mark.
fn slow_next_mark(tab: BrowserTab, delay: Duration) {
  tab.set_network(:late_request(delay), only: "set_mark", optional: true)
}

test "a flag that comes just after a tick stays on its line, and asks for the correction" {
  play(() => {
    (ann, id) = (joined("ann"), published_sample(signed_in("admin")))
    tab = ann.open_tab("/")
    tab.click("Start Warehouse No. 2")
    (uses_keys, gap) = (each(false, true), each(500ms, 100ms))
    slow_next_mark(tab, 600ms)
    if uses_keys { tab.press("t") } else { tab.click("It agrees") }
    wait(gap)
    expect tab.is_visible("Slip 1 of 16")
    slow_next_mark(tab, 600ms)
    if uses_keys { tab.press("f") } else { tab.click("Flag this line") }
    wait(10s)
    expect marks_now(ann, id)[..2] == [:flagged, :unchecked]
    expect tab.is_visible("What should line 1 say?")

    // A tick alone still moves on.
    tab.click("Line 2")
    slow_next_mark(tab, 600ms)
    tab.click("It agrees")
    wait(10s)
    expect tab.is_visible("Slip 3 of 16")
  })
}

type Act = key(Key) | save_correction | flag_on_another_device
type Tenths = Int where 1 <= it <= 8  // of a second

// `delay` is how long its save takes, and `pause` is how long the trainee then waits.
data Beat { act: Act, delay: Tenths = 6, is_reply_late: Bool = false, pause: Tenths = 5 }
type Beats = List<Beat> where it.size <= 6

fn shown_line(tab: BrowserTab) -> Int {
  tab.texts(css(".ledger [aria-current]"))[0].to_int() else panic("it's a line's number")
}

// Whenever the screen moves with nothing pressed, the line that it leaves mustn't need a
// correction, whether its flag is saved or still on its way.
fn expect_no_flag_left_behind(beats: [Beat]) {
  play(() => {
    (ann, id) = (joined("ann"), published(signed_in("admin")))
    tab = ann.open_tab("/")
    tab.click("Start Bond 1")
    var flagged = Set<Int>(), corrected = Set<Int>()
    for i, beat in beats {
      (number, delay) = (shown_line(tab), 100ms * beat.delay)
      lateness = if beat.is_reply_late {
        NetworkMode.late_reply(delay)
      } else {
        :late_request(delay)
      }

      tab.set_network(lateness, optional: true)
      match beat.act {
        :key(key) => {
          tab.press_in("Line {number}", key.name)

          // After a mark from another device, the next press is refused with a notice.
          if key is :f and not tab.has_text(css("body"), "has changed since") {
            flagged.add(number)
          }
        }
        :save_correction => if tab.is_visible("Save correction") and not corrected.has(number) {
          tab.type("Day", "7")
          tab.click("Save correction")
          corrected.add(number)
        }
        // A reply has the marks as they were when it left, so no page could know of a later flag.
        :flag_on_another_device => if not beats[..i].any(it => it.is_reply_late) {
          mark_line(ann, id, number, :flagged)
        }
      }

      for _ in 0..if i + 1 < beats.size { beat.pause } else { 40 } {
        left = shown_line(tab)
        wait(100ms)
        if shown_line(tab) == left { continue }
        expect corrected.has(left) or not flagged.has(left)
        expect tab.texts(css(".ledger td:last-child"))[left - 1] != "Needs a correction"
      }
    }
  })
}

test "the screen never moves by itself off a flag that's waiting for its correction" (
  beats: Beats,
) {
  set_time_limit(2m)
  expect_no_flag_left_behind(beats)
}

test "a flag keeps the screen on its line, whenever and wherever it's raised during a save" {
  set_time_limit(2m)
  raised = Beat { act: each(:key(:f), :flag_on_another_device) }
  (is_reply_late, pause): (Bool, Tenths) = (each(false, true), each(1, 5))
  expect_no_flag_left_behind(
    each(
      [Beat { act: :key(:t), is_reply_late, pause }, raised],
      [
        Beat { act: :key(:f), pause: 8 },
        Beat { act: :save_correction, is_reply_late, pause },
        raised,
      ],
    )
  )
}
