import test_tabs { css }
import server/scenarios
import ./account { joined, signed_in }
import ./fixtures { march }
import ./main { play }
import ./page_reading { row_texts }
import ./senior_steps { drafted }

with scenarios

test "a senior clerk starts an exercise, and the newest is listed first" with test_tabs {
  play(() => {
    senior = signed_in("admin")
    tab = senior.open_tab("/")
    expect tab.is_visible("No exercises yet")
    _ = drafted(senior, march(), [])
    tab.click("New exercise")
    tab.type("Title", "Bond 2")
    tab.type("Month", "April")
    tab.type("Year", "2025")
    tab.type("Opening balance (LPA)", "500")
    tab.type("Errors in each copy", "0")
    tab.click("Create")
    expect tab.is_visible("Plant from 1 to 20 errors.")
    tab.type("Errors in each copy", "2")
    tab.click("Create")
    tab.visit("/")
    expect tab.texts(css(".exercise h2")) == ["Bond 2", "Bond 1"]
    expect tab.texts(css(".exercise hgroup p")) == ["April 2025", "March 2026"]
  })
}

test "a trainee can't start an exercise" {
  play(() => {
    expect joined("ann").send(Server.exercises.create(march())) fails e and e.kind is :forbidden
  })
}

test "the sample month is ready to publish" with test_tabs {
  play(() => {
    tab = signed_in("admin").open_tab("/")
    tab.click("Load the sample month")
    expect row_texts(tab, "entries").size == 16
    expect tab.has_text(css(".alert"), "enough entries for 1,820 trainees")
  })
}

test "a duplicate's title says that it's a copy, if there's room" {
  play(() => {
    senior = signed_in("admin")
    (length, suffix) = each((73, " (copy)"), (74, ""))
    title = Title("W".repeat(length))
    duplicate = senior.send(Server.exercises.duplicate(drafted(senior, march(title: title))))
    expect senior.send(Server.exercises.summary(duplicate)).details.title == "{title}{suffix}"
  })
}
