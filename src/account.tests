// Scenes get their users from `joined`, `signed_in` and `join_by_form`, and from people.tests.
import test_tabs { BrowserTab, css, open_tab, wait }
import server/scenarios {
  Checkpoint, Reply, TestClient, anonymous, as_user, becomes_true, checkpoint, last_as_reply,
}
import ./club { runner }
import ./fits { in_uk, uk }
import ./invitations { accepts, invite }
import ./main { play, play_on }
import ./models { list_model }
import ./network { advice_for }
import ./people { invited }
import ./reset

// `Server.FILE.NAME(…)` makes the call that the page would. A client's `send` sends it and returns
// the result, or fails as it would on the page. `post_call` returns the whole reply.
pub fn joined(name: Str) -> TestClient {
  if not anyone_may_join { return invited(name).0 }
  since = checkpoint()
  _ = post_join(name, none)
  as_user(name).with_login(post_join(name, mailed_code(name, since)))
}

fn post_join(name: Str, code: Text?) -> Reply {
  anonymous().post_call(Server.account.join(name, "{name}@example.com", "a-password", code))
}

// Returns the code in the newest mail to them, which starts with that or with a link that ends in
// it.
pub fn mailed_code(name: Str, since: Checkpoint) -> Text {
  to_them: Text = "MAIL {name.lower_ascii()}@example.com"
  expect becomes_true(20s, () => not since.outgoing_calls(to_them).is_empty())
  line = copy last_as_reply(since.outgoing_calls(to_them)).body.lines()[0]
  Text(line.cut('#').1 else line)
}

// The settings in `play` add an admin, who is `signed_in("admin")`.
pub fn signed_in(name: Str) -> TestClient {
  signing_in = Server.account.sign_in("{name}@example.com", "a-password")
  as_user(name).with_login(anonymous().post_call(signing_in))
}

pub fn join_by_form(tab: BrowserTab, name: Str) {
  if not anyone_may_join {
    _ = invited(name)
    return sign_in_by_form(tab, name, "a-password")
  }

  tab.click("Create an account")
  tab.type("Email", "{name}@example.com")
  tab.type("Name", name)
  tab.type("Password", "a-password")
  since = checkpoint()
  tab.click("Join")
  tab.type("Code", mailed_code(name, since))
  tab.click("Join")
}

pub fn sign_in_by_form(tab: BrowserTab, name: Str, password: Str) {
  tab.type("Email", "{name}@example.com")
  tab.type("Password", password)
  tab.click("Sign in")
}

test "signing in takes the right password, which its owner can change" with scenarios, test_tabs {
  play(() => {
    (_, tab) = (joined("ann"), open_tab("/"))
    sign_in_by_form(tab, "ann", "a-wrong-one")
    expect tab.is_visible("Those details don't match an account.")
    sign_in_by_form(tab, "ann", "a-password")
    tab.visit("/account")
    tab.type("Current password", "a-password")
    tab.type("New password", "another-password")
    tab.click("Change password")
    expect tab.is_visible("Your password has been changed.")
  })
}

test "nobody joins without the code that was mailed to their address" with scenarios {
  play(() => {
    since = checkpoint()
    _ = post_join("ann", none)
    code = if anyone_may_join { mailed_code("ann", since) } else { "" }
    refusal = if anyone_may_join { "That code is wrong" } else { "You need an invitation" }
    expect post_join("bo", code).contains(refusal)
    expect anonymous().send(Server.account.sign_in("bo@example.com", "a-password")) fails _
  })
}

test "a stranger with three addresses can't outvote two members" with scenarios {
  play(() => {
    admin = signed_in("admin")
    (ghost, pegasus) = (list_model(admin, "Brooks Ghost"), list_model(admin, "Nike Pegasus"))
    for name in ["bo", "cy"] { _ = runner(name, [("Ghost", 18), ("Pegasus", 19)]) }
    ann = runner("ann", [("Ghost", 20)])

    for name in ["mal+1", "mal+2", "mal+3"] {
      since = checkpoint()
      if post_join(name, none).status() == 403 { continue }
      mal = as_user(name).with_login(post_join(name, mailed_code(name, since)))
      in_uk(mal).send(Server.fits.report(ghost, uk(18)))
      mal.send(Server.fits.report(pegasus, uk(24)))
    }

    expect advice_for(ann, "Pegasus") == "Ghost 10 > Pegasus 10½"
  })
}

test "a visitor is told to ask a moderator, and can't join by calling the server"
    with scenarios, test_tabs {
  play(() => {
    (tab, admin) = (open_tab("/"), signed_in("admin"))
    expect tab.is_visible("New here? Ask one of the club's moderators for an invitation.")
    expect tab.texts(css("button")) == ["Sign in"] and not tab.is_visible("Create an account")

    (everyone, since) = (admin.send(Server.people.list()), checkpoint())
    expect post_join("mal+1", none).status() == 403
    wait(1m)
    expect since.outgoing_calls("MAIL").is_empty()
    expect admin.send(Server.people.list()) == everyone
  })
}

fn is_refused_to_join(name: Str, code: Text?) -> Bool {
  joining = Server.account.join(name, "{name}@example.com", "another-password", code)
  reply = anonymous().post_call(joining)
  reply.status() == 403 and reply.contains("You need an invitation to join.")
}

test "asking to join changes no account or invitation, whatever the address or the code"
    with scenarios {
  play(() => {
    (_, bo_link) = (invited("ann"), invite(signed_in("admin"), "bo"))
    since = checkpoint()
    for name in ["ann", "bo", "cy"] {
      expect is_refused_to_join(name, none) and is_refused_to_join(name, bo_link)
    }

    scenarios.wait(1m)
    expect since.outgoing_calls("MAIL").is_empty()
    expect signed_in("ann").send(Server.account.my_name()) == "ann" and accepts(bo_link)
  })
}

test "with no mail settings, the admin can work, but nobody is invited or sent a link"
    with scenarios {
  play_on([], has_mail: false, () => {
    (admin, no_mail) = (signed_in("admin"), "This site can't send email yet.")
    _ = list_model(admin, "Brooks Ghost")
    expect invite(admin, "ann") fails e and e.message == no_mail
    expect anonymous().send(Server.reset.send_link("admin@example.com")) fails e
      and e.message == no_mail
    expect is_refused_to_join("ann", none) and is_refused_to_join("admin", "a-code")
    expect admin.send(Server.people.list()).map(it => it.email) == ["admin@example.com"]
  })
}
