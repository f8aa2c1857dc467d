// The example in README.md, press by press. Change the two together.
import test_tabs { css, open_tab }
import server/scenarios { wait }
import ../share/movement { Part }
import ./account { join_by_form, signed_in }
import ./desk
import ./main { play }

test "the README's example leads from the sample month to a result and a report"
    with scenarios, test_tabs {
  play(() => {
    office = signed_in("admin").open_tab("/")
    for step in ["Load the sample month", "Publish"] { office.click(step) }

    tab = open_tab("/")
    join_by_form(tab, "ann")
    tab.click("Start Warehouse No. 2")
    id = tab.address().strip_prefix("/ledgers/") else panic("it's at the ledger")
    for line in signed_in("ann").send(Server.desk.my_sheet(id)).lines {
      if line.written == line.slip {
        tab.click("It agrees")
        wait(1s)
        continue
      }

      tab.click("Flag this line")
      for part in Part.all { tab.type(part.label, line.slip.text_of(part)) }
      break
    }

    for step in ["Save correction", "Hand in", "Hand it in"] { tab.click(step) }
    expect tab.texts(css(".stats dd"))[..4] == ["1 of 4", "3", "0", "51,770.23"]

    wait(15s)
    expect office.texts(css(".stats dd")) == ["1", "1 of 4", "3", "0"]
    office.click("Mistakes")
    expect office.texts(css(".stats dd")) == ["1", "1 of 4", "3", "0"]
  })
}
