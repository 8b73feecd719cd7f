import tasks
import test_tabs { css, open_tab }
import server/scenarios { TestClient, anonymous, becomes_true, checkpoint }
import ./account { join_by_form, mailed_code, signed_in }
import ./main { play }
import ./people
import ./reset
import ./roles { Role }

// Returns someone whom the organizer has invited, and their account's id.
pub fn invited(name: Str, role: Role = :newcomer) -> (TestClient, Text) {
  (admin, since) = (signed_in("admin"), checkpoint())
  _ = admin.send(Server.people.invite(name, "{name}@example.com", role))
  anonymous().send(Server.reset.set_password(mailed_code(name, since), "a-password"))
  (signed_in(name), id_of(admin, name))
}

pub fn id_of(staff: TestClient, name: Str) -> Text {
  everyone = staff.send(Server.people.list())
  copy (everyone.first_where(it => it.email == "{name}@example.com") else panic("not listed")).id
}

test "the organizer invites an agent, makes them an innkeeper, and disables them"
    with scenarios, test_tabs {
  play(() => {
    (office, since) = (signed_in("admin").open_tab("/account"), checkpoint())
    office.click("People")
    office.click("Invite someone")
    office.type("Their name", "ann")
    office.type("Their email", "ann@example.com")
    office.type("Their role", "agent")
    office.click("Invite")
    anonymous().send(Server.reset.set_password(mailed_code("ann", since), "a-password"))

    ann = signed_in("ann")
    expect ann.send(Server.account.me()).allowed == [:plan]
    office.click("Change ann@example.com")
    office.click("Make innkeeper")
    expect ann.send(Server.account.me()).allowed == [:host]
    office.click("Change ann@example.com")
    office.click("Disable")
    expect ann.send(Server.account.me()) fails e and e.kind is :signed_out
  })
}

test "a newcomer waits until the organizer gives them a role" with scenarios, test_tabs {
  play(() => {
    tab = open_tab("/")
    join_by_form(tab, "ann")
    expect tab.is_visible("Welcome, ann") and tab.count(css("nav a")) == 0

    organizer = signed_in("admin")
    _ = organizer.send(Server.people.set_role(id_of(organizer, "ann"), :agent))
    expect becomes_true(15s, () => tab.count(css("nav a")) > 0)
  })
}

test "only an organizer can give a role, or see who has an account" with scenarios {
  play(() => {
    (ann, ann_id) = invited("ann", each(Role.newcomer, Role.innkeeper, Role.agent))
    inviting = Server.people.invite("cy", "cy@example.com", :agent)
    expect ann.send(inviting) fails e and e.kind is :forbidden
    expect ann.send(Server.people.set_role(ann_id, :organizer)) fails e and e.kind is :forbidden
    expect ann.send(Server.people.list()) fails e and e.kind is :forbidden
  })
}

test "an organizer can disable another, even the first, but not themselves" with scenarios {
  play(() => {
    ((ann, ann_id), first) = (invited("ann", :organizer), signed_in("admin"))
    _ = ann.send(Server.people.set_disabled(id_of(ann, "admin"), true))
    expect first.send(Server.people.list()) fails e and e.kind is :signed_out
    expect ann.send(Server.people.set_disabled(ann_id, true)) fails e and e.kind is :forbidden
  })
}

test "an invitation still works once the organizer who sent it is disabled" with scenarios {
  play(() => {
    ((eve, eve_id), since) = (invited("eve", :organizer), checkpoint())
    _ = eve.send(Server.people.invite("cor", "cor@example.com", :agent))
    _ = signed_in("admin").send(Server.people.set_disabled(eve_id, true))
    anonymous().send(Server.reset.set_password(mailed_code("cor", since), "a-password"))
    expect signed_in("cor").send(Server.account.me()).role is :agent
  })
}

test "when two organizers demote each other at once, one of them stays" with scenarios {
  play(() => {
    ((ann, ann_id), first) = (invited("ann", :organizer), signed_in("admin"))
    racing = [
      ann.new_call(Server.people.set_role(id_of(ann, "admin"), :agent)),
      first.new_call(Server.people.set_role(ann_id, :agent)),
    ]
    simulate(only: [], () => {
      have_worked = tasks.map_index(2, i => racing[i].send().status() == 200)
      expect have_worked[0] != have_worked[1]
    })
  })
}
