import test_tabs { css }
import server/scenarios
import ./helpers/accounts { id_of, invited, signed_in }
import ./helpers/screens { add_pair }
import ./helpers/shoes { fits_of, list_model, runner, uk, with_scale }
import ./main { play }
import ./network
import ./people

test "a member reports a fit once, and can then change or remove it" with scenarios {
  play(() => {
    (ann, ghost) = (runner("ann"), list_model(signed_in("admin"), "Brooks Ghost"))
    ann.send(Server.fits.report(ghost, uk(19)))
    expect ann.send(Server.fits.report(ghost, uk(20))) fails e
      and e.message == "You've already reported size UK 9½ in this model."
    expect fits_of(ann) == ["Ghost UK 9½"]
    expect ann.send(Server.fits.change(ghost, Edit.of(uk(19), uk(20)))) == uk(20)
    expect fits_of(ann) == ["Ghost UK 10"]
    ann.send(Server.fits.remove(Seen.of(ann.send(Server.fits.mine())[0])))
    expect fits_of(ann).is_empty()
  })
}

test "nobody else sees or changes a member's fit, not even an admin" with scenarios {
  play(() => {
    (ann, admin) = (runner("ann"), signed_in("admin"))
    ghost = list_model(admin, "Brooks Ghost")
    ann.send(Server.fits.report(ghost, uk(19)))
    anns_fit = Seen.of(ann.send(Server.fits.mine())[0])
    for other in [runner("bo"), with_scale(admin, :uk)] {
      expect fits_of(other).is_empty()
      expect other.send(Server.fits.change(ghost, Edit.of(uk(19), uk(24)))) fails e
        and e.kind is :not_found
      expect other.send(Server.fits.remove(anns_fit)) fails e and e.kind is :not_found
      other.send(Server.fits.report(ghost, uk(24)))
    }

    expect fits_of(ann) == ["Ghost UK 9½"]
  })
}

test "a fit isn't changed or removed from a screen that's out of date" with scenarios {
  play(() => {
    (ann, ghost) = (runner("ann"), list_model(signed_in("admin"), "Brooks Ghost"))
    ann.send(Server.fits.report(ghost, uk(19)))
    as_it_was = Seen.of(ann.send(Server.fits.mine())[0])
    _ = ann.send(Server.fits.change(ghost, Edit.of(uk(19), uk(20))))
    expect ann.send(Server.fits.change(ghost, Edit.of(uk(19), uk(18)))) fails e
      and e.code == "changed_elsewhere"
    expect ann.send(Server.fits.remove(as_it_was)) fails e and e.code == "changed_elsewhere"
    expect fits_of(ann) == ["Ghost UK 10"]
  })
}

test "a fit needs a listed model and a real size" with scenarios {
  play(() => {
    (ann, ghost) = (runner("ann"), list_model(signed_in("admin"), "Brooks Ghost"))
    expect ann.send(Server.fits.report("unlisted", uk(19))) fails e
      and e.message == "That model is no longer listed."
    no_scale = "\{\"model_id\":\"{ghost}\",\"size\":\{\"number\":18}}"
    expect ann.post("/_calls/fits/report", no_scale).status() == 400
    for (size, status) in [("1", 400), ("37", 400), ("18.5", 400), ("36", 200)] {
      body = "\{\"model_id\":\"{ghost}\",\"size\":\{\"number\":{size},\"scale\":\"uk\"}}"
      expect ann.post("/_calls/fits/report", body).status() == status
    }
  })
}

const has_fits_refusal = "Someone has reported their size in this model, so it can't be removed. Disabled accounts' fits keep a model listed too."

test "a model can't be removed while anyone has a fit in it" with scenarios {
  play(() => {
    (ann, admin) = (runner("ann"), signed_in("admin"))
    ann.send(Server.fits.report(list_model(admin, "Brooks Ghost"), uk(19)))
    fit = copy ann.send(Server.fits.mine())[0]
    expect admin.send(Server.models.remove(Seen.of(fit.model))) fails e
      and e.message == has_fits_refusal
    ann.send(Server.fits.remove(Seen.of(fit)))
    admin.send(Server.models.remove(Seen.of(fit.model)))
  })
}

// ## Through the page

test "a member adds two pairs, changes one and removes the other" with scenarios, test_tabs {
  play(() => {
    admin = signed_in("admin")
    for title in ["Nike Pegasus", "Brooks Ghost"] { _ = list_model(admin, title) }
    tab = runner("ann").open_tab("/my-shoes")
    expect tab.is_visible("Add a pair that fits you, and your suggestions will start from it.")
    add_pair(tab, "peg nike", "9½")
    add_pair(tab, "GHO", "9")
    expect tab.texts(css(".box h2")) == ["Brooks Ghost", "Nike Pegasus"]
    expect tab.texts(css(".box .size")) == ["UK 9", "UK 9½"]

    tab.click("Change Nike Pegasus")
    expect tab.is_checked("9½")
    tab.click("10")
    tab.click("Save")
    tab.click("Remove Brooks Ghost")
    tab.click("Remove")
    expect tab.texts(css(".box .size")) == ["UK 10"]

    tab.type("Add a pair", "s")
    expect tab.texts(css("[role=option]")) == ["Brooks Ghost"]
  })
}

test "a pair isn't added until a size is chosen" with scenarios, test_tabs {
  play(() => {
    (ann, _) = (runner("ann"), list_model(signed_in("admin"), "Brooks Ghost"))
    tab = ann.open_tab("/my-shoes")
    tab.type("Add a pair", "ghost")
    tab.press("enter")
    expect tab.is_disabled("Add to my shoes") and fits_of(ann).is_empty()
  })
}

test "a disabled account's fit keeps a model listed, in the same words as anyone's"
    with scenarios, test_tabs {
  play(() => {
    (admin, lee) = (signed_in("admin"), runner("lee"))
    lee.send(Server.fits.report(list_model(admin, "Hoka Mach"), uk(18)))
    admin.send(Server.people.set_disabled(id_of(admin, "lee"), true))
    expect admin.send(Server.network.overview()).shoes.map(it => it.runners) == [0]

    office = admin.open_tab("/models")
    office.click("Change Hoka Mach")
    office.click("Remove it")
    office.click("Remove")
    expect office.is_visible(has_fits_refusal) and office.is_visible("The club lists 1 model.")
  })
}

test "My shoes says what the club sees, and what it may work out" with scenarios, test_tabs {
  play(() => {
    expect invited("ann").open_tab("/my-shoes").texts(css("hgroup p")) == [
      "Old pairs count too. The club sees the differences between your sizes, but not the sizes.",
      "A moderator, or a clubmate who knows your shoes, may be able to tell which differences are yours.",
    ]
  })
}
