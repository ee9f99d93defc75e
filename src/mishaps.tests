// What happens when people act at once, the network misbehaves or the server stops.
import calls { Edit, Seen }
import test_tabs { css, wait }
import server/scenarios { kill, start }
import ./fits
import ./helpers/accounts { invited, signed_in }
import ./helpers/clubs { small_club }
import ./helpers/races { race }
import ./helpers/shoes {
  advice_for, best_fit_of, fits_of, list_model, road_shoe, runner, uk, womens,
}
import ./main { play }
import ./models
import ./network

test "members who each report twice at the same moment count once" with scenarios {
  play(() => {
    admin = signed_in("admin")
    (ghost, pegasus) = (list_model(admin, "Brooks Ghost"), list_model(admin, "Nike Pegasus"))
    members = ["ann", "bo", "cy"].map(name => runner(name))
    for member in members { member.send(Server.fits.report(ghost, uk(18))) }
    reports = members.flat_map(member => {
      [uk(19), uk(20)].map(size => member.new_call(Server.fits.report(pegasus, size)))
    })

    expect race(reports).sorted() == [200, 200, 200, 400, 400, 400]
    expect admin.send(Server.network.overview()).comparisons.map(it => it.runners) == [3]
  })
}

test "if a model is removed just as a fit is reported, exactly one of them happens" with scenarios {
  play(() => {
    (ann, admin) = (runner("ann"), signed_in("admin"))
    ghost = list_model(admin, "Brooks Ghost")
    removal = Server.models.remove(Seen.of(admin.send(Server.models.list())[0]))
    statuses = race([ann.new_call(Server.fits.report(ghost, uk(18))), admin.new_call(removal)])
    counts = (fits_of(ann).size, ann.send(Server.models.list()).size)
    expect (statuses[0], statuses[1], counts) is (200, 400, (1, 1)) | (404, 200, (0, 0))
  })
}

test "a pair that's removed just as it's marked leaves no mark" with scenarios {
  play(() => {
    ann = small_club()
    ghost = copy ann.send(Server.fits.mine())[0]
    (marking, removal) =
      (Server.fits.mark_best_fit(ghost.model.id), Server.fits.remove(Seen.of(ghost)))
    expect race([ann.new_call(marking), ann.new_call(removal)]) is [200, 200] | [404, 200]
    expect fits_of(ann).is_empty() and best_fit_of(ann) is none
  })
}

test "two moderators who list the same model at once list it once" with scenarios {
  play(() => {
    moderators = [signed_in("admin"), invited("mo", :moderator)]
    listing = Server.models.add(road_shoe("Hoka Mach"))
    expect race(moderators.map(it => it.new_call(listing))).sorted() == [200, 400]
    expect moderators[0].send(Server.models.list()).size == 1
  })
}

test "a fit is saved once, even if the server crashes or its disk fails" with scenarios {
  play(() => {
    (ann, ghost) = (runner("ann"), list_model(signed_in("admin"), "Brooks Ghost"))
    same_call = ann.with_header("idempotency-key", "first-fit")
    _ = simulate(() => same_call.post_call(Server.fits.report(ghost, uk(18))))
    same_call.send(Server.fits.report(ghost, uk(18)))
    expect fits_of(ann) == ["Ghost UK 9"]
  })
}

test "the network and its suggestions are the same after a restart" with scenarios {
  play(() => {
    ann = small_club()
    before = ann.send(Server.network.overview())
    kill()
    start([])
    expect ann.send(Server.network.overview()) == before
    expect advice_for(ann, "Boston") == "Ghost 9 > Pegasus 9½ > Boston 10"
  })
}

test "a pair is added with no complaint, whatever the network does" with scenarios, test_tabs {
  play(() => {
    (ann, _) = (runner("ann"), list_model(signed_in("admin"), "Brooks Ghost"))
    tab = ann.open_tab("/my-shoes")
    tab.type("Add a pair", "ghost")
    tab.press("enter")
    tab.click("9")
    tab.set_network(each(:lost_request(1), :lost_reply(1), :repeat(5s)))
    tab.click("Add to my shoes")
    wait(45s)
    expect fits_of(ann) == ["Ghost UK 9"] and tab.count(css("dialog")) == 0
  })
}

test "a size from another device isn't overwritten until the member says so"
    with scenarios, test_tabs {
  play(() => {
    ann = runner("ann")
    ann.send(Server.fits.report(list_model(signed_in("admin"), "Brooks Ghost"), uk(18)))
    (laptop, phone) = (ann.open_tab("/my-shoes"), ann.open_tab("/my-shoes", browser: "phone"))
    phone.click("Change Brooks Ghost")
    phone.click("11")
    laptop.click("Change Brooks Ghost")
    laptop.click("10")
    laptop.click("Save")
    phone.click("Save")
    expect phone.is_visible("You've reported size UK 10.") and fits_of(ann) == ["Ghost UK 10"]
    phone.click("Keep mine")
    phone.click("Save")
    expect fits_of(ann) == ["Ghost UK 11"]
  })
}

test "a number from one device is never paired with a scale from another"
    with scenarios, test_tabs {
  play(() => {
    (ann, ghost) = (runner("ann"), list_model(signed_in("admin"), "Brooks Ghost"))
    ann.send(Server.fits.report(ghost, uk(18)))
    phone = ann.open_tab("/my-shoes")
    phone.click("Change Brooks Ghost")
    phone.click("9½")
    _ = ann.send(Server.fits.change(ghost, Edit.of(uk(18), womens(22))))
    phone.click("Save")
    expect phone.is_visible("You've reported size US women's 11.")
    phone.click("Keep mine")
    phone.click("Save")
    expect fits_of(ann) == ["Ghost UK 9½"]
  })
}
