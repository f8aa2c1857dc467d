// What a trainee's ledger and slips show.
import test_tabs { css }
import server/scenarios
import ../share/entry { Changes, Entry }
import ./account { joined, signed_in }
import ./entries
import ./fixtures { march, slip, wrong_day }
import ./main { play }
import ./page_reading { row_texts }
import ./senior_steps { drafted, publish, published }
import ./trainee_steps { started, trainee_dealt }

with scenarios, test_tabs

// The whole ledger for each line that can be the only one planted, worked out by hand.
const ledgers: List<List<Text>> = [
  [
    "1|2 Mar|From Still house|C-2|1520.00|60.0|912.00||1,912.00|",
    "2|9 Mar|To Bottling hall|C-9|400.00|50.0||200.00|1,712.00|",
    "3|16 Mar|From Still house|C-16|200.00|70.0|140.00||1,852.00|",
    "4|31 Mar|To Bottling hall|C-31|100.00|50.0||50.00|1,802.00|",
  ],
  [
    "1|2 Mar|From Still house|C-2|1250.00|60.0|750.00||1,750.00|",
    "2|9 Mar|From Bottling hall|C-9|400.00|50.0|200.00||1,950.00|",
    "3|16 Mar|From Still house|C-16|200.00|70.0|140.00||2,090.00|",
    "4|31 Mar|To Bottling hall|C-31|100.00|50.0||50.00|2,040.00|",
  ],
  [
    "1|2 Mar|From Still house|C-2|1250.00|60.0|750.00||1,750.00|",
    "2|9 Mar|To Bottling hall|C-9|400.00|50.0||200.00|1,550.00|",
    "3|16 Mar|From Still house|C-16|20.00|70.0|14.00||1,564.00|",
    "4|31 Mar|To Bottling hall|C-31|100.00|50.0||50.00|1,514.00|",
  ],
  [
    "1|2 Mar|From Still house|C-2|1250.00|60.0|750.00||1,750.00|",
    "2|9 Mar|To Bottling hall|C-9|400.00|50.0||200.00|1,550.00|",
    "3|16 Mar|From Still house|C-16|200.00|70.0|140.00||1,690.00|",
    "4|31 Mar|To Bottling hall|C-31|100.00|56.0||56.00|1,634.00|",
  ],
]

const closing_balances = ["1,802.00", "2,040.00", "1,514.00", "1,634.00"]

test "each trainee's balances follow their own copy's lines, before and after a reload" {
  play(() => {
    id = published(signed_in("admin"), march(1))
    for name in ["ann", "bo", "cy", "di"] {
      trainee = joined(name)
      planted = started(trainee, id)[0] - 1
      tab = trainee.open_tab("/ledgers/{id}")
      expect row_texts(tab, "ledger") == ledgers[planted]
      expect tab.texts(css(".carried b")) == ["1,000.00 LPA", "{closing_balances[planted]} LPA"]
      tab.reload()
      expect row_texts(tab, "ledger") == ledgers[planted]
    }
  })
}

test "a line's slip is the correct one, whether or not the line is planted" {
  play(() => {
    _ = published(signed_in("admin"), march(3))
    tab = joined("ann").open_tab("/")
    tab.click("Start Bond 1")
    expect tab.texts(css(".slip h3")) == ["Receipt slip No. 001"]
      and tab.is_disabled("Previous slip")
    expect tab.texts(css(".slip dd"))
      == ["2 March 2026", "Still house", "C-2", "1250.00", "60.0% vol"]
    tab.click("Line 3")
    tab.click("Next slip")
    tab.reload()
    expect tab.texts(css(".slip h3")) == ["Removal slip No. 004"] and tab.is_disabled("Next slip")
    expect tab.texts(css(".slip dd"))
      == ["31 March 2026", "Bottling hall", "C-31", "100.00", "50.0% vol"]
  })
}

test "a trainee ticks, flags and corrects, and the ledger's own balances stay as they were" {
  play(() => {
    (ann, id) = (joined("ann"), published(signed_in("admin"), march(1)))
    planted = started(ann, id)[0]
    tab = ann.open_tab("/ledgers/{id}")
    tab.click("Flag this line")
    tab.click("Save correction")
    expect tab.has_text(css("form"), "That's what the ledger already says.")

    tab.type("Bulk litres", "1,000")
    tab.click("Save correction")
    tab.click("It agrees")
    tab.click("Flag this line")
    tab.reload()
    expect tab.texts(css(".ledger td:last-child"))
      == ["Corrected", "Agrees", "Needs a correction", ""]
    expect tab.texts(css(".ledger ins")) == ["1000.00"]
    expect tab.is_visible("3 of 4 checked, 2 flagged")
    expect tab.texts(css(".carried b"))[1] == "{closing_balances[planted - 1]} LPA"
    corrected = ["1,490.00", "1,890.00", "1,364.00", "1,484.00"][planted - 1]
    expect tab.is_visible("With your corrections, the month would close at {corrected} LPA.")

    tab.click("Hand in")
    expect tab.has_text(css("dialog"), "You haven't checked 1 line. 1 flag has no saved correction")
    tab.click("Keep checking")
    tab.click("Remove flag")
    expect tab.is_visible("2 of 4 checked, 1 flagged")
  })
}

test "a copy's balance can go below nothing, and stays there once its error is corrected" {
  play(() => {
    written = [
      Entry { slip: slip(1, :removal, 120, 50), changes: Changes { litres: 210 } },
      Entry { slip: slip(2, :receipt, 40, 50), changes: wrong_day },
    ]
    id = published(signed_in("admin"), Details { ..march(1), opening_balance: 100 }, written)
    tab = trainee_dealt(id, [1]).open_tab("/ledgers/{id}")
    balances = css(".ledger td b")
    expect tab.texts(balances) == ["−5.00", "15.00"]

    tab.click("Flag this line")
    tab.type("Bulk litres", "120.00")
    tab.click("Save correction")
    expect tab.texts(balances) == ["−5.00", "15.00"]
    expect tab.is_visible("With your corrections, the month would close at 60.00 LPA.")

    for step in ["Hand in", "Hand it in"] { tab.click(step) }
    expect tab.texts(css(".stats dd"))
      == ["1 of 1", "0", "0", "60.00", "This copy was 45.00 LPA under"]
  })
}

test "the largest exercise is dealt, shown in full and marked" {
  set_time_limit(2m)
  play(() => {
    senior = signed_in("admin")
    entry = Entry { slip: slip(1, :receipt, 1_000_000, 100), changes: Changes { day: 2 } }
    id = drafted(senior, march(20), List.filled(200, entry))
    expect senior.send(Server.entries.add(id, entry)) fails e and e.message.contains("up to 200")
    publish(senior, id)

    tab = joined("ann").open_tab("/")
    for step in ["Start Bond 1", "Line 200", "It agrees", "Hand in", "Hand it in"] {
      tab.click(step)
    }

    expect tab.count(css(".ledger tbody tr")) == 200
    expect tab.texts(css(".stats dd"))
      == ["0 of 20", "20", "0", "200,001,000.00", "This copy came to the same"]
  })
}
