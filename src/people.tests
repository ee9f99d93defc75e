import test_tabs { open_tab }
import server/scenarios { TestClient, checkpoint }
import ./helpers/accounts { accepts, id_of, invited, mailed_code, signed_in }
import ./main { play }
import ./people

test "an admin invites someone as a moderator, demotes them, and disables them"
    with scenarios, test_tabs {
  play(() => {
    (office, since) = (signed_in("admin").open_tab("/account"), checkpoint())
    office.click("People")
    office.type("Their name", "ann")
    office.type("Their email", "ann@example.com")
    office.type("Their role", "moderator")
    office.click("Invite")
    expect accepts(mailed_code("ann", since))

    ann = signed_in("ann")
    expect ann.send(Server.people.list()).size == 2
    office.click("Make ann@example.com member")
    expect ann.send(Server.people.list()) fails e and e.kind is :forbidden
    office.click("Disable ann@example.com")
    expect ann.send(Server.people.list()) fails e and e.kind is :signed_out
  })
}

test "moderators can't give a role, or change their equals or an admin" with scenarios {
  play(() => {
    (ann, _) = (invited("ann", :moderator), invited("bo", :moderator))
    inviting = Server.people.invite("cy", "cy@example.com", :moderator)
    expect ann.send(inviting) fails e and e.kind is :forbidden
    for person in ann.send(Server.people.list()) {
      expect ann.send(Server.people.set_disabled(person.id, true)) fails e and e.kind is :forbidden
    }
  })
}

test "an admin can disable another, even the first, but not themselves" with scenarios {
  play(() => {
    (ann, first) = (invited("ann", :admin), signed_in("admin"))
    ann.send(Server.people.set_disabled(id_of(ann, "admin"), true))
    expect first.send(Server.people.list()) fails e and e.kind is :signed_out
    expect ann.send(Server.people.set_disabled(id_of(ann, "ann"), true)) fails e
      and e.kind is :forbidden
  })
}

test "People offers to change those of a lower rank, and an admin's equals" with scenarios {
  play(() => {
    (ann, mo) = (invited("ann", :admin), invited("mo", :moderator))
    _ = (invited("lee", :moderator), invited("bo"))
    expect changeable_by(ann) == ["Admin", "bo", "lee", "mo"] and changeable_by(mo) == ["bo"]
    expect ann.send(Server.account.is_admin()) and not mo.send(Server.account.is_admin())
  })
}

fn changeable_by(staff: TestClient) -> List<Text> {
  staff.send(Server.people.list()).filter(it => it.may_change).map(it => it.name).sorted()
}
