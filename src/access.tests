import calls { Edit, Seen }
import server/access_test { Customer }
import server/scenarios { Reply, TestClient, anonymous }
import server/two_worlds
import ../share/sizes { Label, PrintedSize, Scale, ShoeSize }
import ./fits
import ./helpers/accounts { id_of, invite, invited, signed_in }
import ./helpers/shoes { ask_for, list_model, road_shoe, runner, uk, with_scale }
import ./main { play }
import ./models { Details }
import ./people
import ./requests
import ./reset

// This fails if a user can see or change what's another's, or use what's only for moderators. It
// finds each export by itself, and the list has what the whole club is meant to share.
test "each route keeps users apart" with scenarios {
  set_time_limit(5m)
  access_test.run(play, set_up_users, [
    :shared("/_calls/account/join"),
    :shared("/_calls/reset/*"),
    :shared("/_calls/models/list"),
    :shared("/_calls/network/overview"),
    :shared_input("POST /_calls/fits/report", "model_id"),
    :shared_input("POST /_calls/fits/mark_best_fit", "model_id"),
    :shared_input("POST /_calls/fits/clear_best_fit", "model_id"),
  ])
}

// The test above lets a `:shared` route send anything. This one plays a scene twice, changing only
// a secret, and fails if any route then sends an outsider something different.
test "only moderators can tell what a member's email address is" with scenarios {
  set_time_limit(5m)
  two_worlds.run(play, worlds => {
    (admin, bo) = (signed_in("admin"), invited("bo"))
    _ = worlds.secretly_either(
      owner: admin,
      outsiders: [bo, anonymous()],
      () => admin.post_call(Server.people.invite("Ann", "ann@example.com", :member)),
      () => admin.post_call(Server.people.invite("Ann", "amy@example.com", :member)),
    )
    try_a_pair(bo, list_model(admin, "Brooks Ghost"))
  })
}

test "nobody can tell a member's sizes or scales, or whose a difference is" with scenarios {
  set_time_limit(5m)
  two_worlds.run(play, worlds => {
    admin = signed_in("admin")
    (ghost, pegasus) = (list_model(admin, "Brooks Ghost"), list_model(admin, "Nike Pegasus"))
    (ann, _) = (invited("ann"), runner("di", [("Ghost", 20), ("Pegasus", 20)]))
    (bo, cy) = (runner("bo", [("Ghost", 18)]), invited("cy"))

    // Either Ann or Cy goes up a size in the Pegasus, and their feet and scales differ.
    _ = worlds.secretly_either(
      owner: ann,
      outsiders: [bo, admin, anonymous()],
      () => go_up_a_size(ann, ghost, pegasus, 10, :uk),
      () => go_up_a_size(cy, ghost, pegasus, 25, :us_women),
    )
    for outsider in [bo, admin] { try_a_pair(outsider, pegasus) }
    for i, outsider in [bo, admin, anonymous()] { use_a_mailed_link(outsider, admin, "new{i}") }
    try_removing_each_model(admin)
  })
}

// They do learn which models and differences went with that account, as NOTES.md allows.
test "a moderator can't learn a member's sizes or scales by disabling them" with scenarios {
  set_time_limit(5m)
  two_worlds.run(play, worlds => {
    (admin, ann) = (signed_in("admin"), invited("ann"))
    ann_id = id_of(admin, "ann")
    (ghost, pegasus) = (list_model(admin, "Brooks Ghost"), list_model(admin, "Nike Pegasus"))
    _ = worlds.secretly_either(
      owner: ann,
      outsiders: [admin],
      () => go_up_a_size(ann, ghost, pegasus, 10, :uk),
      () => go_up_a_size(ann, ghost, pegasus, 25, :us_women),
    )
    _ = ann.send(Server.fits.mine())  // This is her last chance to see that the worlds differ.
    admin.send(Server.people.set_disabled(ann_id, true))
    try_a_pair(admin, pegasus)
    use_a_mailed_link(admin, admin, "new")
    _ = admin.post_call(Server.people.withdraw(ann_id))
    try_removing_each_model(admin)
  })
}

test "nobody can tell that a member has marked a best fit" with scenarios {
  set_time_limit(5m)
  two_worlds.run(play, worlds => {
    admin = signed_in("admin")
    (ghost, pegasus) = (list_model(admin, "Brooks Ghost"), list_model(admin, "Nike Pegasus"))
    (ann, bo) = (runner("ann", [("Ghost", 16), ("Pegasus", 17)]), runner("bo", [("Ghost", 18)]))
    marking = Server.fits.mark_best_fit(ghost)
    _ = worlds.secretly(owner: ann, outsiders: [bo, admin], () => ann.post_call(marking))
    for i, outsider in [bo, admin] {
      try_a_pair(outsider, pegasus)
      use_a_mailed_link(outsider, admin, "new{i}")
    }

    try_removing_each_model(admin)
  })
}

test "only moderators can tell what a member has asked for" with scenarios {
  set_time_limit(5m)
  two_worlds.run(play, worlds => {
    (admin, ann, bo) = (signed_in("admin"), invited("ann"), invited("bo"))
    asking = Server.requests.ask(road_shoe("Hoka Mach"))
    _ = worlds.secretly(owner: ann, outsiders: [bo], () => ann.post_call(asking))
    bo.send(Server.requests.withdraw(ask_for(bo, "Hoka Mach")))
    try_a_pair(bo, list_model(admin, "Brooks Ghost"))
    use_a_mailed_link(bo, admin, "new")
  })
}

// List what a lower role may use after `except`, so that a route that's added later is refused too.
const only_for_admins = """
  /_calls/people/* except /_calls/people/list /_calls/people/invite /_calls/people/withdraw
  /_calls/people/set_disabled
  """

const only_for_members = """
  /_calls/* except /_calls/account/join /_calls/account/sign_in /_calls/reset/* /_calls/session
  /_calls/sign_out
  """

// This is called for each of two users, on one server. If the test can't make an export work, it
// prints a line to add here, and a release waits for that.
fn set_up_users(name: Str) -> Customer {
  (user, signed_out, admin) = (invited(name), invited("old-{name}"), signed_in("admin"))
  expect signed_out.post("/_calls/sign_out", "").status() == 204
  (clerk, leaver) = (invited("clerk-{name}", :moderator), invited("left-{name}", :moderator))
  leaver_id = id_of(admin, "left-{name}")

  // Models belong to the whole club, so they aren't named after this user.
  version = admin.send(Server.models.list()).size
  ghost = list_model(admin, "Brooks Ghost {version}")
  gone = invited("gone-{name}", :admin)
  with_scale(gone, :uk).send(Server.fits.report(ghost, uk(19)))
  _ = ask_for(gone, "Puma {name}")
  admin.send(Server.people.set_disabled(id_of(admin, "gone-{name}"), true))

  with_scale(user, :uk).send(Server.fits.report(ghost, uk(19)))
  try_a_pair(user, list_model(admin, "Hoka Clifton {version}"))
  user.send(Server.fits.mark_best_fit(ghost))
  _ = ask_for(user, "Nike {name}")
  user.send(Server.requests.ask(Details {
    ..road_shoe("Altra {name}"),
    label: Label { men: 1, women: 3 },
  }))

  Customer {
    people: [user],
    staff: [copy admin, copy clerk],  // That they can't see fits is tested above.
    staff_only: [
      "/_calls/people/*",
      "/_calls/models/* except /_calls/models/list",
      "/_calls/requests/* except /_calls/requests/mine /_calls/requests/ask /_calls/requests/withdraw",
    ],
    refused: [
      (signed_out, "/_calls/account/my_name"),
      (clerk, only_for_admins),
      (gone, only_for_members),
      (anonymous(), only_for_members),
    ],
    // No query takes an id, so this notes that it tried none of a leaver's. `gone` tries each route
    // instead, and leavers.tests tries the ids that worked before.
    leavers: [(leaver, admin.new_call(Server.people.set_disabled(leaver_id, true)))],
  }
}

// Sends the writes whose arguments the tests above can't make up.
fn try_a_pair(member: TestClient, model_id: Str) {
  with_scale(member, :uk).send(Server.fits.report(model_id, uk(18)))
  _ = member.send(Server.fits.change(model_id, Edit.of(uk(18), uk(20))))
  member.send(Server.fits.mark_best_fit(model_id))
  member.send(Server.fits.clear_best_fit(model_id))
  for fit in member.send(Server.fits.mine()) {
    if fit.model.id == model_id { member.send(Server.fits.remove(Seen.of(fit))) }
  }
}

fn use_a_mailed_link(sender: TestClient, admin: TestClient, name: Str) {
  sender.send(Server.reset.set_password(invite(admin, name), "a-password"))
}

fn try_removing_each_model(admin: TestClient) {
  _ = list_model(admin, "On Cloud")
  for model in admin.send(Server.models.list()) {
    _ = admin.post_call(Server.models.remove(Seen.of(model)))
  }
}

fn go_up_a_size(member: TestClient, from: Str, to: Str, size: ShoeSize, scale: Scale) -> Reply {
  member.send(Server.fits.choose_scale(scale))
  member.send(Server.fits.report(from, PrintedSize(size, scale)))
  member.post_call(Server.fits.report(to, PrintedSize(size + 2, scale)))
}
