import test_tabs { open_tab }
import server/scenarios { TestClient, anonymous, checkpoint }
import ../share/roles { Role }
import ./account { joined, mailed_code, signed_in }
import ./main { play }
import ./people
import ./reset

// Returns someone whom the chief has invited, and their account's id.
pub fn invited(name: Str, role: Role = :candidate) -> (TestClient, Text) {
  (admin, since) = (signed_in("admin"), checkpoint())
  admin.send(Server.people.invite(name, "{name}@example.com", role))
  anonymous().send(Server.reset.set_password(mailed_code(name, since), "a-password"))
  (signed_in(name), id_of(admin, name))
}

pub fn id_of(staff: TestClient, name: Str) -> Text {
  everyone = staff.send(Server.people.list())
  copy (everyone.first_where(it => it.email == "{name}@example.com") else panic("not listed")).id
}

test "a chief invites an examiner, demotes them, and disables them" with scenarios, test_tabs {
  play(() => {
    (office, since) = (signed_in("admin").open_tab("/account"), checkpoint())
    office.click("People")
    office.type("Their name", "ann")
    office.type("Their email", "ann@example.com")
    office.type("Their role", "Examiner")
    office.click("Invite")
    anonymous().send(Server.reset.set_password(mailed_code("ann", since), "a-password"))

    ann = signed_in("ann")
    expect ann.send(Server.people.list()).size == 2
    office.click("Change ann@example.com")
    office.click("Make candidate")
    expect ann.send(Server.people.list()) fails e and e.kind is :forbidden
    office.click("Change ann@example.com")
    office.click("Disable")
    expect ann.send(Server.people.list()) fails e and e.kind is :signed_out
  })
}

test "a withdrawn invitation ends its link, and frees its address" with scenarios, test_tabs {
  play(() => {
    (chief, since) = (signed_in("admin"), checkpoint())
    chief.send(Server.people.invite("Di", "di@example.com", :examiner))
    code = mailed_code("di", since)
    office = chief.open_tab("/people")
    office.click("Change di@example.com")
    office.click("Withdraw invitation")
    expect office.is_visible("admin@example.com") and not office.is_visible("di@example.com")

    expect anonymous().send(Server.reset.set_password(code, "a-password")) fails _
    expect joined("di").send(Server.account.me()).role is :candidate
  })
}

test "an examiner can't give a role, or change their equals or a chief" with scenarios {
  play(() => {
    ((ann, _), _) = (invited("ann", :examiner), invited("bo", :examiner))
    inviting = Server.people.invite("cy", "cy@example.com", :examiner)
    expect ann.send(inviting) fails e and e.kind is :forbidden
    for person in ann.send(Server.people.list()) {
      expect ann.send(Server.people.set_disabled(person.id, true)) fails e and e.kind is :forbidden
    }
  })
}

test "a chief can disable another, even the first, but not themselves" with scenarios {
  play(() => {
    ((ann, ann_id), first) = (invited("ann", :chief), signed_in("admin"))
    ann.send(Server.people.set_disabled(id_of(ann, "admin"), true))
    expect first.send(Server.people.list()) fails e and e.kind is :signed_out
    expect ann.send(Server.people.set_disabled(ann_id, true)) fails e and e.kind is :forbidden
  })
}
