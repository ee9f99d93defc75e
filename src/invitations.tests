// Whose a waiting invitation is, and when it ends.
import test_tabs { css }
import server/scenarios { anonymous, checkpoint, kill, start, wait }
import ./fits
import ./helpers/accounts { accepts, id_of, invite, invited, mailed_code, signed_in, waiting }
import ./helpers/races { race }
import ./helpers/shoes { fits_of, list_model, uk, with_scale }
import ./main { play }
import ./network
import ./people
import ./reset
import ./roles { Role }

test "an admin who is removed can't come back by inviting a second address" with scenarios {
  play(() => {
    (admin, lee) = (signed_in("admin"), invited("lee", :admin))
    lee_id = id_of(admin, "lee")
    link = invite(lee, "lee2", :admin)
    admin.send(
      each(
        Server.people.set_disabled(lee_id, true),
        Server.people.set_role(lee_id, :moderator),
        Server.people.set_role(lee_id, :member),
      )
    )
    expect not accepts(link)
  })
}

test "disabling someone ends their invitations for good, but not those that were accepted"
    with scenarios, test_tabs {
  play(() => {
    (admin, lee) = (signed_in("admin"), invited("lee", :admin))
    (second_link, cy_link) = (invite(lee, "lee2", :admin), invite(lee, "cy"))
    office = admin.open_tab("/people")
    expect office.is_visible("Disabling or demoting someone can end their waiting invitations.")
    expect office.texts(css("li small"))
      == ["admin", "admin", "admin, invited by lee", "member, invited by lee"]

    expect accepts(cy_link)
    with_scale(signed_in("cy"), :uk)
      .send(Server.fits.report(list_model(admin, "Brooks Ghost"), uk(18)))
    office.click("Disable lee@example.com")
    expect office.texts(css("li small")) == ["admin", "admin, disabled", "member"]
    expect not accepts(second_link)
    expect fits_of(signed_in("cy")) == ["Ghost UK 9"]
    expect admin.send(Server.network.overview()).shoes.map(it => it.runners) == [1]

    office.click("Enable lee@example.com")
    expect not accepts(second_link) and waiting().is_empty()
  })
}

test "a forgotten password neither takes over an invitation nor revives one" with scenarios {
  play(() => {
    (admin, lee) = (signed_in("admin"), invited("lee", :admin))
    lee_id = id_of(admin, "lee")
    _ = invite(lee, "lee2", :admin)
    wait(1h)
    while_waiting = checkpoint()
    anonymous().send(Server.reset.send_link("lee2@example.com"))
    spare_link = mailed_code("lee2", while_waiting)
    expect waiting() == ["lee2 by lee"]

    admin.send(Server.people.set_disabled(lee_id, true))
    expect not accepts(spare_link)
    wait(1h)
    since_ended = checkpoint()
    anonymous().send(Server.reset.send_link("lee2@example.com"))
    wait(1m)
    expect since_ended.outgoing_calls("MAIL").is_empty()
  })
}

test "demoting someone ends just the invitations that they could no longer send" with scenarios {
  play(() => {
    (admin, lee) = (signed_in("admin"), invited("lee", :admin))
    lee_id = id_of(admin, "lee")
    (di_link, ed_link) = (invite(lee, "di"), invite(lee, "ed", :moderator))
    kill()
    start([])
    admin.send(Server.people.set_role(lee_id, :moderator))
    expect waiting() == ["di by lee"] and not accepts(ed_link)
    admin.send(Server.people.set_role(lee_id, :member))
    expect waiting().is_empty()
    admin.send(Server.people.set_role(lee_id, :admin))
    expect waiting().is_empty()

    new_link = invite(admin, "di")
    expect not accepts(di_link) and accepts(new_link)
  })
}

test "an invitation belongs to whoever sent it last" with scenarios {
  (sender_role, role) = each((Role.moderator, Role.member), (Role.admin, Role.admin))
  play(() => {
    (admin, mo) = (signed_in("admin"), invited("mo", sender_role))
    (older_link, newer_link) = (invite(mo, "fay", role), invite(admin, "fay", role))
    admin.send(Server.people.set_disabled(id_of(admin, "mo"), true))
    expect waiting() == ["fay by Admin"]
    expect not accepts(older_link) and accepts(newer_link)
  })
}

test "an invitation belongs to whoever last changed its role" with scenarios {
  play(() => {
    (admin, mo, lee) = (signed_in("admin"), invited("mo", :moderator), invited("lee", :admin))
    link = invite(mo, "gus")
    lee.send(Server.people.set_role(id_of(lee, "gus"), :member))
    expect waiting() == ["gus by mo"]
    lee.send(Server.people.set_role(id_of(lee, "gus"), :admin))
    expect waiting() == ["gus by lee"]
    admin.send(Server.people.set_disabled(id_of(admin, "lee"), true))
    expect not accepts(link)
  })
}

test "an invitation that's sent just as its sender is removed doesn't last" with scenarios {
  play(() => {
    (admin, lee) = (signed_in("admin"), invited("lee", :admin))
    lee_id = id_of(admin, "lee")
    removal =
      each(Server.people.set_disabled(lee_id, true), Server.people.set_role(lee_id, :moderator))
    inviting = Server.people.invite("lee2", "lee2@example.com", :admin)
    expect race([admin.new_call(removal), lee.new_call(inviting)]) is [200, 200 | 401 | 403]
    expect waiting().is_empty()
  })
}

test "an invitation that's accepted just as it ends is either kept or refused" with scenarios {
  play(() => {
    (admin, lee) = (signed_in("admin"), invited("lee", :admin))
    lee_id = id_of(admin, "lee")
    accepting = Server.reset.set_password(invite(lee, "cy"), "a-password")
    removal = Server.people.set_disabled(lee_id, true)
    statuses = race([admin.new_call(removal), anonymous().new_call(accepting)])
    is_listed = admin.send(Server.people.list()).any(it => it.name == "cy")
    expect (statuses[0], statuses[1], is_listed) is (200, 200, true) | (200, 400, false)
    expect waiting().is_empty()
  })
}

test "a crash never leaves someone disabled with their invitation waiting" with scenarios {
  play(() => {
    (admin, lee) = (signed_in("admin"), invited("lee", :admin))
    lee_id = id_of(admin, "lee")
    link = invite(lee, "lee2", :admin)
    _ = simulate(() => admin.post_call(Server.people.set_disabled(lee_id, true)))
    is_disabled = admin.send(Server.people.list()).any(it => it.is_disabled)
    expect accepts(link) == not is_disabled
  })
}
