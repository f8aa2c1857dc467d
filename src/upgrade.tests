// test/before_rounds is the data folder of the last release that had no rounds. In it, Ann has
// handed in the sample month, and Bo has ticked half of his copy. The figures here are those that
// that release gave.
import calls { Seen }
import test_tabs { css }
import server/scenarios { TestClient, anonymous, checkpoint, kill }
import ./account { mailed_code, signed_in }
import ./entries
import ./exercises
import ./main { play_with_files }
import ./page_reading { row_texts }
import ./reminders
import ./reset
import ./senior_steps { publish, published }
import ./trainee_steps { hand_in_now, started }

with scenarios, test_tabs

const head: [u8] = embed "../test/before_rounds/state.0"
const journal: [u8] = embed "../test/before_rounds/state.1"
const end: [u8] = embed "../test/before_rounds/state.end"

const id = "06648eae024d40d3d5b487805e394832"
const ann_id = "m06648eae0409b747589a799ad5e91ff0"

fn play_on_old_data(scene: fn()) {
  play_with_files(
    [("data/state.0", head), ("data/state.1", journal), ("data/state.end", end)],
    scene,
  )
}

// A test's passwords never match a real server's hashes.
fn with_new_password(name: Str) -> TestClient {
  since = checkpoint()
  anonymous().send(Server.reset.send_link("{name}@example.com"))
  anonymous().send(Server.reset.set_password(mailed_code(name, since), "a-password"))
  signed_in(name)
}

test "copies that were saved before rounds open at their old addresses, as they were" {
  play_on_old_data(() => {
    (senior, ann, bo) =
      (with_new_password("admin"), with_new_password("ann"), with_new_password("bo"))
    if each(false, true) {
      kill()
      scenarios.start([])
    }

    for tab in [
      ann.open_tab("/ledgers/{id}"),
      senior.open_tab("/exercises/{id}/trainees/{ann_id}"),
    ] {
      expect tab.texts(css(".stats dd"))
        == ["1 of 4", "3", "1", "51,770.23", "This copy was 1,646.82 LPA over"]
      expect tab.texts(css(".finding h3")) == [
        "Line 1: Swapped digits", "Line 5: Wrong column", "Line 7: Slipped decimal",
        "Line 12: Wrong column", "Line 2: Nothing wrong",
      ]
      expect tab.texts(css(".miscorrected h3")) == ["Line 5: Wrong column"]
    }

    desk = bo.open_tab("/ledgers/{id}")
    expect desk.texts(css(".ledger td:last-child"))
      == List.filled(8, Text("Agrees")) + List.filled(8, Text(""))
    expect desk.texts(css(".carried b"))[1] == "50,625.82 LPA"

    for address in ["/mistakes", "/exercises/{id}"] {
      report = senior.open_tab(address)
      expect report.texts(css(".stats dd")) == ["1", "1 of 4", "3", "1"]
      expect report.texts(css(".chart span"))
        == ["100% missed (2 of 2)", "100% missed (1 of 1)", "0% missed (0 of 1)"]
    }

    expect row_texts(senior.open_tab("/exercises/{id}"), "trainees") == [
      "ann|1|Handed in Jan 8, 2027|1|3|1|See record",
      "bo|1|8 of 16 lines checked||||See record",
    ]
  })
}

test "a trainee goes again from a copy that was saved before rounds, once it's handed in" {
  play_on_old_data(() => {
    for (name, met) in [("ann", [1, 5, 7, 12]), ("bo", [9, 13, 14, 16])] {
      trainee = with_new_password(name)
      if name == "bo" {
        expect started(trainee, id, round: 2) fails e and e.message.contains("Hand in round 1")
        hand_in_now(trainee, id)
      }

      tab = trainee.open_tab("/ledgers/{id}")
      expect tab.has_text(css("hgroup"), "Round 1 ·") and started(trainee, id) == met
      tab.click("Go again at Warehouse No. 2")
      expect tab.has_text(css("hgroup"), "Round 2 ·")
      expect started(trainee, id, round: 2).all(number => not met.has(number))
    }
  })
}

test "an exercise from an earlier release is linked to a new duplicate, and to nothing else" {
  play_on_old_data(() => {
    (senior, ann) = (with_new_password("admin"), with_new_password("ann"))
    (duplicate, other) = (senior.send(Server.exercises.duplicate(id)), published(senior))

    // Ann missed line 5, and without its slip only the link keeps that out of her reminders.
    fifth = Seen.of(senior.send(Server.entries.list(duplicate))[4])
    senior.send(Server.entries.remove(duplicate, fifth))
    publish(senior, duplicate)
    _ = (started(ann, duplicate), started(ann, other))
    expect ann.send(Server.reminders.mine(duplicate)) == []
    expect ann.send(Server.reminders.mine(other)).map(it => it.number) == [5, 7, 12]
  })
}
