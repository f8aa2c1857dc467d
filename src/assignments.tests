import test_tabs { css }
import server/scenarios
import ../share/exercise { Details }
import ./account { joined, signed_in }
import ./desk { mark_line, started }
import ./fixtures { drafted, march, published, seen_now }
import ./main { play }
import ./publishing

test "a trainee's list has the open exercises and their own, but no draft"
    with scenarios, test_tabs {
  play(() => {
    (senior, ann) = (signed_in("admin"), joined("ann"))
    _ = drafted(senior)
    tab = ann.open_tab("/")
    expect tab.is_visible("Nothing to check yet")

    closed = published(senior, Details { ..march(), title: "Old" })
    _ = started(ann, closed)
    mark_line(ann, closed, 3, :ticked)
    senior.send(Server.publishing.close(seen_now(senior, closed)))
    _ = published(senior, Details { ..march(), title: "Fresh" })
    tab.reload()
    expect tab.texts(css(".exercise h2")) == ["Fresh", "Old"]
    expect tab.texts(css(".exercise .badge")) == ["New", "1 of 4 lines checked"]
    expect joined("bo").open_tab("/").texts(css(".exercise h2")) == ["Fresh"]
  })
}
