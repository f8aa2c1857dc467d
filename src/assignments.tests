// A trainee's list of exercises. Its Go again button is in rounds.tests.
import test_tabs { css }
import server/scenarios
import ./account { joined, signed_in }
import ./fixtures { march }
import ./main { play }
import ./senior_steps { close_exercise, drafted, published }
import ./trainee_steps { mark_line, started }

test "a trainee's list has the open exercises and their own, but no draft"
    with scenarios, test_tabs {
  play(() => {
    (senior, ann) = (signed_in("admin"), joined("ann"))
    _ = drafted(senior)
    tab = ann.open_tab("/")
    expect tab.is_visible("Nothing to check yet")

    closed = published(senior, march(title: "Old"))
    _ = started(ann, closed)
    mark_line(ann, closed, 3, :ticked)
    close_exercise(senior, closed)
    _ = published(senior, march(title: "Fresh"))
    tab.reload()
    expect tab.texts(css(".exercise h2")) == ["Fresh", "Old"]
    expect tab.texts(css(".exercise .badge")) == ["New", "1 of 4 lines checked"]
    expect joined("bo").open_tab("/").texts(css(".exercise h2")) == ["Fresh"]
  })
}
