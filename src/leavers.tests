// What someone can still do once their account has been disabled.
import calls { Edit, Seen }
import server/scenarios { TestClient, anonymous, checkpoint, kill, start, wait }
import ../share/sizes { FitSize }
import ./account
import ./fits { Fit }
import ./helpers/accounts { id_of, invited, mailed_code, signed_in }
import ./helpers/shoes { ask_for, list_model, road_shoe, uk, with_scale }
import ./main { play }
import ./models { ListedModel }
import ./people
import ./requests
import ./reset

fn listed(moderator: TestClient, title: Str) -> ListedModel {
  ListedModel { id: list_model(moderator, title), details: road_shoe(title) }
}

test "none of a leaver's ids works until they're enabled and sign in again" with scenarios {
  play(() => {
    (admin, leaver, bo) = (signed_in("admin"), invited("lee", :admin), invited("bo"))
    (leaver_id, bo_id) = (id_of(admin, "lee"), id_of(admin, "bo"))
    (ghost, mach, cloud) =
      (listed(leaver, "Brooks Ghost"), listed(leaver, "Hoka Mach"), listed(leaver, "On Cloud"))
    with_scale(leaver, :uk).send(Server.fits.report(ghost.id, uk(18)))
    admin.send(Server.people.invite("Cy", "cy@example.com", :member))
    (own_request, cy_id) = (ask_for(leaver, "Puma Velocity"), id_of(leaver, "cy"))
    (wanted, unwanted) = (ask_for(bo, "Nike Vomero"), ask_for(bo, "Nike Slipper"))

    admin.send(Server.people.set_disabled(leaver_id, true))
    (is_enabled, signs_in_again) = each((false, false), (true, false), (true, true))
    if is_enabled { admin.send(Server.people.set_disabled(leaver_id, false)) }
    lee = if signs_in_again { signed_in("lee") } else { leaver }
    replies = [
      lee.post_call(Server.fits.report(mach.id, uk(18))),
      lee.post_call(Server.fits.change(ghost.id, Edit.of(uk(18), uk(19)))),
      lee.post_call(Server.fits.mark_best_fit(ghost.id)),
      lee.post_call(Server.fits.clear_best_fit(ghost.id)),
      lee.post_call(Server.fits.remove(Seen.of(Fit {
        model: ghost,
        size: FitSize { number: 19, scale: :uk },
      }))),
      lee.post_call(
        Server.models.correct(mach.id, Edit.of(mach.details, road_shoe("Hoka Mach 6")))
      ),
      lee.post_call(Server.models.remove(Seen.of(cloud))),
      lee.post_call(Server.requests.withdraw(own_request)),
      lee.post_call(Server.requests.accept(wanted)),
      lee.post_call(Server.requests.decline(unwanted)),
      lee.post_call(Server.people.withdraw(cy_id)),
      lee.post_call(Server.people.set_role(bo_id, :moderator)),
      lee.post_call(Server.people.set_disabled(bo_id, true)),
    ]

    expected = if signs_in_again { 200 } else { 401 }
    for reply in replies { expect reply.status() == expected }
  })
}

// If one did, they could report fits that don't count, since only set_disabled tells the network.
test "neither an old link nor a new invitation lets a leaver back in" with scenarios {
  play(() => {
    (admin, _) = (signed_in("admin"), invited("lee"))
    wait(1h)
    since = checkpoint()
    anonymous().send(Server.reset.send_link("lee@example.com"))
    code = mailed_code("lee", since)
    admin.send(Server.people.set_disabled(id_of(admin, "lee"), true))

    expect anonymous().send(Server.reset.set_password(code, "a-password")) fails _
    expect admin.send(Server.people.invite("Lee", "lee@example.com", :member)) fails _
    expect anonymous().send(Server.account.sign_in("lee@example.com", "a-password")) fails _
  })
}

test "a restart doesn't let the first admin back in" with scenarios {
  play(() => {
    ann = invited("ann", :admin)
    ann.send(Server.people.set_disabled(id_of(ann, "admin"), true))
    kill()
    start([])
    expect anonymous().send(Server.account.sign_in("admin@example.com", "a-password")) fails _
    expect ann.send(Server.account.is_admin())
  })
}
