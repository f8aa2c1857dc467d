// A hand-in waits for any correction that the browser holds but hasn't saved.
import test_tabs { BrowserTab, css }
import server/scenarios { TestClient, wait }
import ./account { joined, signed_in }
import ./desk { mark_line, marks_now, started }
import ./fixtures { misspelt, opened, published }
import ./main { play }
import ./reviews { dealt }

with scenarios, test_tabs

fn waits_for_line(tab: BrowserTab, number: Int) -> Bool {
  tab.has_text(css("body"), "Save the correction that you've typed for line {number}")
    and not tab.is_visible("Handed in")
}

test "typing in a second tab holds up a hand-in whose question was already open" {
  play(() => {
    id = opened(signed_in("admin"), "Cask store", misspelt(), 2)
    ann = dealt(id, [1, 2])
    first = ann.open_tab("/ledgers/{id}?line=2")
    first.click("Flag this line")
    first.type("Bulk litres", "1206")
    for step in ["Save correction", "Hand in"] { first.click(step) }

    second = ann.open_tab("/ledgers/{id}?line=2")
    second.type("Bulk litres", "1260")
    first.click("Hand it in")
    expect ann.send(Server.desk.my_sheet(id)).handed_in is none and waits_for_line(first, 2)

    second.click("Save correction")
    wait(5s)
    for step in ["Hand in", "Hand it in"] { first.click(step) }
    expect first.texts(css("[aria-label=Caught] h3")) == ["Line 2: Swapped digits"]
  })
}

test "typing at an address that ends in a slash is there at the usual one" {
  play(() => {
    (ann, id) = (joined("ann"), published(signed_in("admin")))
    _ = started(ann, id)
    tab = ann.open_tab("/ledgers/{id}/")
    tab.click("Flag this line")
    tab.type("Day", "7")
    for step in ["Exercises", "Continue Bond 1", "Hand in"] { tab.click(step) }
    expect waits_for_line(tab, 1) and tab.value("Day") == "7"
  })
}

test "typing holds up the hand-in even if another device has removed its flag" {
  play(() => {
    (ann, id) = (joined("ann"), published(signed_in("admin")))
    _ = started(ann, id)
    closed = ann.open_tab("/ledgers/{id}")
    closed.click("Flag this line")
    closed.type("Day", "7")
    closed.close()
    mark_line(ann, id, 1, :unchecked)

    tab = ann.open_tab("/ledgers/{id}")
    tab.click("Hand in")
    expect waits_for_line(tab, 1)
    for step in ["Flag this line", "Save correction", "Hand in", "Hand it in"] { tab.click(step) }
    expect tab.is_visible("Handed in") and marks_now(ann, id)[0].correction()?.day == 7
  })
}
