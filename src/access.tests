import calls { Edit, Seen }
import server/access_test { Customer }
import server/scenarios { TestClient, anonymous }
import server/two_worlds
import ../share/entry { Entry }
import ../share/exercise { Title }
import ../share/movement { Movement }
import ./account { joined, signed_in }
import ./desk
import ./entries
import ./exercises
import ./fixtures { four_entries, march, receipts_with, wrong_day }
import ./main { play }
import ./people { invited }
import ./senior_steps { close_exercise, drafted, publish }
import ./trainee_steps { finished, hand_in_now, mark_line, started }

// This fails if a user can see or change what's another's, or use what's only for staff. It finds
// each export by itself.
test "each route keeps users apart" with scenarios {
  set_time_limit(5m)
  access_test.run(play, set_up_users, [
    :shared("/_calls/account/join"),
    :shared("/_calls/reset/*"),
    :shared_input("POST /_calls/desk/start", "id"),  // Any trainee may start an open exercise.
    // Every trainee sees the open exercises. A test below checks that progress is kept apart.
    :shared_reply("POST /_calls/assignments/mine"),
  ])
}

// The test above lets a `:shared` route send anything. This one plays a scene twice, changing only
// a secret, and fails if any route then sends an outsider something different.
test "only staff can tell what a member's email address is" with scenarios {
  set_time_limit(5m)
  two_worlds.run(play, worlds => {
    (admin, (bo, _)) = (signed_in("admin"), invited("bo"))
    _ = worlds.secretly_either(
      owner: admin,
      outsiders: [bo, anonymous()],
      () => admin.post_call(Server.people.invite("Ann", "ann@example.com", :member)),
      () => admin.post_call(Server.people.invite("Ann", "amy@example.com", :member)),
    )
  })
}

test "a trainee can't tell that a draft exists" with scenarios {
  set_time_limit(5m)
  two_worlds.run(play, worlds => {
    (senior, ann) = (signed_in("admin"), joined("ann"))
    _ = worlds.secretly(
      owner: senior,
      outsiders: [ann, anonymous()],
      () => senior.post_call(Server.exercises.load_sample()),
    )
  })
}

test "a trainee can't tell how another has marked their copy" with scenarios {
  set_time_limit(5m)
  two_worlds.run(play, worlds => {
    (ann, bo, id) = (joined("ann"), joined("bo"), senior_steps.published(signed_in("admin")))
    _ = (started(ann, id), started(bo, id))
    flagging = Server.desk.set_mark(id, 1, Seen.of(:unchecked), :flagged)
    _ = worlds.secretly(owner: ann, outsiders: [bo, anonymous()], () => ann.post_call(flagging))
    hand_in_now(ann, id)
    work_on(bo, id, 1)
    hand_in_now(bo, id)
  })
}

test "before hand-in, a trainee can't read the note on a planted line" with scenarios {
  set_time_limit(5m)
  two_worlds.run(play, worlds => {
    (senior, ann, bo) = (signed_in("admin"), joined("ann"), joined("bo"))
    id = drafted(senior, march(1), [four_entries()[0]])
    _ = worlds.secretly_either(
      owner: senior,
      outsiders: [ann, bo],
      () => senior.post_call(Server.entries.add(id, Entry {
        ..four_entries()[1],
        lesson: "One note",
      })),
      () => senior.post_call(Server.entries.add(id, Entry {
        ..four_entries()[1],
        lesson: "Another",
      })),
    )

    // There are two different copies, so one of them has that line planted.
    publish(senior, id)
    _ = (started(ann, id), started(bo, id))
    for trainee in [ann, bo] { work_on(trainee, id, 2) }
  })
}

// `two_worlds` can't make up the arguments for these writes, so a scene has to send them.
fn work_on(trainee: TestClient, id: Str, number: Int) {
  mark_line(trainee, id, number, :ticked)
  written = copy trainee.send(Server.desk.my_sheet(id)).lines[number - 1].written
  _ = trainee.send(Server.desk.correct(id, number, Edit.of(written, Movement {
    ..written,
    litres: 7,
  })))
}

// List what a lower role may use after `except`, so that a route that's added later is refused too.
const only_for_admins = """
  /_calls/people/* except /_calls/people/list /_calls/people/invite /_calls/people/withdraw
  /_calls/people/set_disabled
  """

// This is called for each of two users, on one server. If the test can't make an export work, it
// prints a line to add here, and a release waits for that.
fn set_up_users(name: Str) -> Customer {
  (user, signed_out, admin) = (joined(name), joined("old-{name}"), signed_in("admin"))
  expect signed_out.post("/_calls/sign_out", "").status() == 204
  ((clerk, _), (leaver, leaver_id)) =
    (invited("clerk-{name}", :staff), invited("left-{name}", :staff))
  id = senior_steps.published(admin)
  _ = started(user, id)
  written = copy user.send(Server.desk.my_sheet(id)).lines[0].written
  mark_line(user, id, 1, :flagged)
  _ = user.send(Server.desk.correct(id, 1, Edit.of(written, Movement { ..written, party: name })))
  hand_in_now(user, id)
  _ = started(user, senior_steps.published(admin))

  // Nobody else gets a copy of this one, so its title should only be in this user's reminders.
  title = Title.of("Missed by {name}") else panic("it's short")
  missed =
    senior_steps.published(admin, march(1, title: title), receipts_with([wrong_day, wrong_day]))
  _ = finished(user, missed)
  close_exercise(admin, missed)
  _ = drafted(admin)
  Customer {
    people: [user],
    staff: [copy admin, copy clerk],  // They may see every user's data.
    staff_only: [
      "/_calls/people/*", "/_calls/exercises/*", "/_calls/entries/*", "/_calls/publishing/*",
      "/_calls/reports/*", "/_calls/records/of_trainee",
    ],
    refused: [(signed_out, "/_calls/account/my_name"), (clerk, only_for_admins)],
    leavers: [(leaver, admin.new_call(Server.people.set_disabled(leaver_id, true)))],
  }
}
