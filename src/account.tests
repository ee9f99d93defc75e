import test_tabs { css, open_tab, wait }
import server/scenarios { anonymous, checkpoint }
import ./helpers/accounts { accepts, invite, invited, sign_in_by_form, signed_in }
import ./helpers/shoes { advice_for, list_model, list_models, runner }
import ./main { play, play_on }
import ./people
import ./reset

test "signing in takes the right password, which its owner can change" with scenarios, test_tabs {
  play(() => {
    (_, tab) = (invited("ann"), open_tab("/"))
    sign_in_by_form(tab, "ann", "a-wrong-one")
    expect tab.is_visible("Those details don't match an account.")
    sign_in_by_form(tab, "ann", "a-password")
    tab.visit("/account")
    tab.type("Current password", "a-password")
    tab.type("New password", "another-password")
    tab.click("Change password")
    expect tab.is_visible("Your password has been changed.")
  })
}

// ## Asking to join

fn is_refused_to_join(name: Str, code: Text? = none) -> Bool {
  joining = Server.account.join(name, "{name}@example.com", "another-password", code)
  reply = anonymous().post_call(joining)
  reply.status() == 403 and reply.contains("You need an invitation to join.")
}

test "someone who has only asked to join can't sign in" with scenarios {
  play(() => {
    expect is_refused_to_join("ann") and is_refused_to_join("bo", code: "")
    expect anonymous().send(Server.account.sign_in("bo@example.com", "another-password")) fails _
  })
}

test "a stranger with three addresses can't outvote two members" with scenarios {
  play(() => {
    list_models(["Ghost", "Pegasus"])
    for name in ["bo", "cy"] { _ = runner(name, [("Ghost", 18), ("Pegasus", 19)]) }
    ann = runner("ann", [("Ghost", 20)])
    for name in ["mal+1", "mal+2", "mal+3"] { expect is_refused_to_join(name) }
    expect advice_for(ann, "Pegasus") == "Ghost 10 > Pegasus 10½"
  })
}

test "a visitor is told to ask a moderator, and can't join by calling the server"
    with scenarios, test_tabs {
  play(() => {
    (tab, admin) = (open_tab("/"), signed_in("admin"))
    expect tab.is_visible("New here? Ask one of the club's moderators for an invitation.")
    expect tab.texts(css("button")) == ["Sign in"] and not tab.is_visible("Create an account")

    (everyone, since) = (admin.send(Server.people.list()), checkpoint())
    expect is_refused_to_join("mal+1")
    wait(1m)
    expect since.outgoing_calls("MAIL").is_empty()
    expect admin.send(Server.people.list()) == everyone
  })
}

test "asking to join changes no account or invitation, whatever the address or the code"
    with scenarios {
  play(() => {
    (_, bo_link) = (invited("ann"), invite(signed_in("admin"), "bo"))
    since = checkpoint()
    for name in ["ann", "bo", "cy"] {
      expect is_refused_to_join(name) and is_refused_to_join(name, code: bo_link)
    }

    scenarios.wait(1m)
    expect since.outgoing_calls("MAIL").is_empty()
    expect signed_in("ann").send(Server.account.my_name()) == "ann" and accepts(bo_link)
  })
}

test "with no mail settings, the admin can work, but nobody is invited or sent a link"
    with scenarios {
  play_on([], has_mail: false, () => {
    (admin, no_mail) = (signed_in("admin"), "This site can't send email yet.")
    _ = list_model(admin, "Brooks Ghost")
    expect invite(admin, "ann") fails e and e.message == no_mail
    expect anonymous().send(Server.reset.send_link("admin@example.com")) fails e
      and e.message == no_mail
    expect is_refused_to_join("ann") and is_refused_to_join("admin", code: "a-code")
    expect admin.send(Server.people.list()).map(it => it.email) == ["admin@example.com"]
  })
}
