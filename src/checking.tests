// The buttons, the keys and the form with which a trainee checks a line.
import test_tabs { css }
import server/scenarios
import ./account { joined, sign_in_by_form, signed_in }
import ./main { play }
import ./senior_steps { published, published_sample }
import ./trainee_steps { marks_now, started }

with scenarios, test_tabs

test "a tick moves on unless it's on the last line, and removing one doesn't" {
  play(() => {
    _ = published_sample(signed_in("admin"))
    tab = joined("ann").open_tab("/")
    for step in ["Start Warehouse No. 2", "Line 16", "It agrees"] { tab.click(step) }
    expect tab.is_visible("Slip 16 of 16")
    for step in ["Line 5", "It agrees"] { tab.click(step) }
    expect tab.is_visible("Slip 6 of 16")
    for step in ["Line 5", "Remove tick"] { tab.click(step) }
    expect tab.is_visible("Slip 5 of 16") and tab.is_visible("1 of 16 checked, 0 flagged")
  })
}

test "an address with a line that the ledger hasn't got shows the nearest one" {
  play(() => {
    (ann, id) = (joined("ann"), published_sample(signed_in("admin")))
    _ = started(ann, id)
    expect ann.open_tab("/ledgers/{id}?line=99").is_visible("Slip 16 of 16")
    expect ann.open_tab("/ledgers/{id}?line=0").is_visible("Slip 1 of 16")
  })
}

test "the keys move among the lines and mark them, but don't undo a flag" {
  play(() => {
    (ann, id) = (joined("ann"), published(signed_in("admin")))
    tab = ann.open_tab("/")
    tab.click("Start Bond 1")
    if each(false, true) { tab.reload() }
    for key in ["t", "j", "j", "k", "f"] { tab.press(key) }
    expect tab.is_focused("Day")
    tab.press_in("Line 3", "t")
    expect marks_now(ann, id) == [:ticked, :unchecked, :flagged, :unchecked]
  })
}

test "a double click ticks one line, and not the next one too" {
  play(() => {
    (ann, id) = (joined("ann"), published(signed_in("admin")))
    tab = ann.open_tab("/")
    tab.click("Start Bond 1")
    tab.double_click("It agrees")
    expect marks_now(ann, id) == [:ticked, :unchecked, :unchecked, :unchecked]
  })
}

test "a figure can be typed as its slip has it, whatever the browser's language" {
  play(() => {
    (ann, id) = (joined("ann"), published(signed_in("admin")))
    tab = test_tabs.open_blank_tab()
    tab.set_language("de-DE")
    tab.visit("/")
    sign_in_by_form(tab, "ann", "a-password")
    for step in ["Start Bond 1", "Flag this line"] { tab.click(step) }
    tab.type("Day", "7")
    tab.type("Bulk litres", tab.texts(css(".slip dd"))[3])
    tab.click("Save correction")
    expect marks_now(ann, id)[0].correction()?.litres == 1250
  })
}
