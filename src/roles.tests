// What becomes of a trainee's work when their role changes, or their account is disabled.
import test_tabs { css }
import server/scenarios
import ./account { signed_in }
import ./desk
import ./main { play }
import ./people { invited }
import ./senior_steps { published, published_sample }
import ./trainee_steps { hand_in_now, mark_line, put_right, started }

with scenarios

test "a trainee who is made a senior clerk can't go on with their copy" {
  play(() => {
    (admin, (ann, ann_id)) = (signed_in("admin"), invited("ann"))
    id = published(admin)
    _ = started(ann, id)
    admin.send(Server.people.set_role(ann_id, :staff))
    expect mark_line(ann, id, 1, :flagged) fails e and e.kind is :forbidden
    expect hand_in_now(ann, id) fails e and e.kind is :forbidden
  })
}

test "a copy outlasts a spell as a senior clerk, and counts once its account is disabled"
    with test_tabs {
  play(() => {
    (admin, (bo, bo_id)) = (signed_in("admin"), invited("bo"))
    id = published_sample(admin)
    planted = started(bo, id)
    mark_line(bo, id, 1, :ticked)
    before = bo.send(Server.desk.my_sheet(id))
    for role in [Role.staff, :member] { admin.send(Server.people.set_role(bo_id, role)) }
    expect bo.send(Server.desk.my_sheet(id)) == before and before.lines[0].mark is :ticked

    put_right(bo, id, planted[..1])
    hand_in_now(bo, id)
    admin.send(Server.people.set_disabled(bo_id, true))
    for address in ["/exercises/{id}", "/mistakes", "/people/{bo_id}/record"] {
      expect admin.open_tab(address).texts(css(".stats dd")) == ["1", "1 of 4", "3", "0"]
    }
  })
}
