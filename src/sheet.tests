// A trainee's copy, as they see and mark it in the page.
import test_tabs { css }
import server/scenarios
import ./account { joined, signed_in }
import ./desk { started }
import ./fixtures { march, published, row_texts }
import ./main { play }

with scenarios, test_tabs

// The whole ledger for each line that can be the only one planted, worked out by hand.
const ledgers: List<List<Text>> = [
  [
    "1|2 Mar|From Still house|C-2|1,520.00|60.0|912.00||1,912.00|",
    "2|9 Mar|To Bottling hall|C-9|400.00|50.0||200.00|1,712.00|",
    "3|16 Mar|From Still house|C-16|200.00|70.0|140.00||1,852.00|",
    "4|31 Mar|To Bottling hall|C-31|100.00|50.0||50.00|1,802.00|",
  ],
  [
    "1|2 Mar|From Still house|C-2|1,250.00|60.0|750.00||1,750.00|",
    "2|9 Mar|From Bottling hall|C-9|400.00|50.0|200.00||1,950.00|",
    "3|16 Mar|From Still house|C-16|200.00|70.0|140.00||2,090.00|",
    "4|31 Mar|To Bottling hall|C-31|100.00|50.0||50.00|2,040.00|",
  ],
  [
    "1|2 Mar|From Still house|C-2|1,250.00|60.0|750.00||1,750.00|",
    "2|9 Mar|To Bottling hall|C-9|400.00|50.0||200.00|1,550.00|",
    "3|16 Mar|From Still house|C-16|20.00|70.0|14.00||1,564.00|",
    "4|31 Mar|To Bottling hall|C-31|100.00|50.0||50.00|1,514.00|",
  ],
  [
    "1|2 Mar|From Still house|C-2|1,250.00|60.0|750.00||1,750.00|",
    "2|9 Mar|To Bottling hall|C-9|400.00|50.0||200.00|1,550.00|",
    "3|16 Mar|From Still house|C-16|200.00|70.0|140.00||1,690.00|",
    "4|31 Mar|To Bottling hall|C-31|100.00|56.0||56.00|1,634.00|",
  ],
]

const closing_balances = ["1,802.00", "2,040.00", "1,514.00", "1,634.00"]

test "each trainee's balances follow their own copy's lines, before and after a reload" {
  play(() => {
    id = published(signed_in("admin"), march(1))
    for name in ["ann", "bo", "cy", "di"] {
      trainee = joined(name)
      planted = started(trainee, id)[0] - 1
      tab = trainee.open_tab("/ledgers/{id}")
      expect row_texts(tab, "ledger") == ledgers[planted]
      expect tab.texts(css(".carried b")) == ["1,000.00 LPA", "{closing_balances[planted]} LPA"]
      tab.reload()
      expect row_texts(tab, "ledger") == ledgers[planted]
    }
  })
}

test "a line's slip is the correct one, whether or not the line is planted" {
  play(() => {
    _ = published(signed_in("admin"), march(3))
    tab = joined("ann").open_tab("/")
    tab.click("Start Bond 1")
    expect tab.texts(css(".slip h3")) == ["Receipt slip No. 001"]
      and tab.is_disabled("Previous slip")
    expect tab.texts(css(".slip dd"))
      == ["2 March 2026", "Still house", "C-2", "1,250.00", "60.0% vol"]
    tab.click("Line 3")
    tab.click("Next slip")
    tab.reload()
    expect tab.texts(css(".slip h3")) == ["Removal slip No. 004"] and tab.is_disabled("Next slip")
    expect tab.texts(css(".slip dd"))
      == ["31 March 2026", "Bottling hall", "C-31", "100.00", "50.0% vol"]
  })
}
