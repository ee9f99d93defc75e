// What happens when people act at once, the network misbehaves or the server stops.
import calls { Edit, Seen }
import tasks
import test_tabs { css, wait }
import server/scenarios { kill, start }
import ./fits
import ./helpers/accounts { invited, signed_in }
import ./helpers/clubs { small_club }
import ./helpers/shoes {
  advice_for, best_fit_of, fits_of, list_model, road_shoe, runner, uk, womens,
}
import ./main { play }
import ./models
import ./network

test "members who each report twice at the same moment count once" with scenarios {
  play(() => {
    admin = signed_in("admin")
    (ghost, pegasus) = (list_model(admin, "Brooks Ghost"), list_model(admin, "Nike Pegasus"))
    members = ["ann", "bo", "cy"].map(name => runner(name))
    for member in members { member.send(Server.fits.report(ghost, uk(18))) }
    replies = simulate(only: [], () => {
      tasks.map_index(6, i => members[i / 2].post_call(Server.fits.report(pegasus, uk(19 + i % 2))))
    })

    expect replies.map(reply => reply.status()).sorted() == [200, 200, 200, 400, 400, 400]
    expect admin.send(Server.network.overview()).comparisons.map(it => it.runners) == [3]
  })
}

test "if a model is removed just as a fit is reported, exactly one of them happens" with scenarios {
  play(() => {
    (ann, admin) = (runner("ann"), signed_in("admin"))
    ghost = list_model(admin, "Brooks Ghost")
    removal = Server.models.remove(Seen.of(admin.send(Server.models.list())[0]))
    replies = simulate(only: [], () => {
      tasks.map_index(2, i => {
        if i == 0 {
          ann.post_call(Server.fits.report(ghost, uk(18)))
        } else {
          admin.post_call(removal)
        }
      })
    })

    counts = (fits_of(ann).size, ann.send(Server.models.list()).size)
    expect (replies[0].status(), replies[1].status(), counts) is (200, 400, (1, 1))
      | (404, 200, (0, 0))
  })
}

test "a pair that's removed just as it's marked leaves no mark" with scenarios {
  play(() => {
    ann = small_club()
    ghost = copy ann.send(Server.fits.mine())[0]
    replies = simulate(only: [], () => {
      tasks.map_index(2, i => {
        if i == 0 {
          ann.post_call(Server.fits.mark_best_fit(ghost.model.id))
        } else {
          ann.post_call(Server.fits.remove(Seen.of(ghost)))
        }
      })
    })

    expect (replies[0].status(), replies[1].status()) is (200, 200) | (404, 200)
    expect fits_of(ann).is_empty() and best_fit_of(ann) is none
  })
}

test "two moderators who list the same model at once list it once" with scenarios {
  play(() => {
    moderators = [signed_in("admin"), invited("mo", :moderator)]
    listing = Server.models.add(road_shoe("Hoka Mach"))
    replies = simulate(only: [], () => tasks.map_index(2, i => moderators[i].post_call(listing)))
    expect replies.map(reply => reply.status()).sorted() == [200, 400]
    expect moderators[0].send(Server.models.list()).size == 1
  })
}

test "a fit is saved once, even if the server crashes or its disk fails" with scenarios {
  play(() => {
    (ann, ghost) = (runner("ann"), list_model(signed_in("admin"), "Brooks Ghost"))
    same_call = ann.with_header("idempotency-key", "first-fit")
    _ = simulate(() => same_call.post_call(Server.fits.report(ghost, uk(18))))
    same_call.send(Server.fits.report(ghost, uk(18)))
    expect fits_of(ann) == ["Ghost UK 9"]
  })
}

test "the network and its suggestions are the same after a restart" with scenarios {
  play(() => {
    ann = small_club()
    before = ann.send(Server.network.overview())
    kill()
    start([])
    expect ann.send(Server.network.overview()) == before
    expect advice_for(ann, "Boston") == "Ghost 9 > Pegasus 9½ > Boston 10"
  })
}

test "a pair is added with no complaint, whatever the network does" with scenarios, test_tabs {
  play(() => {
    (ann, _) = (runner("ann"), list_model(signed_in("admin"), "Brooks Ghost"))
    tab = ann.open_tab("/my-shoes")
    tab.type("Add a pair", "ghost")
    tab.press("enter")
    tab.click("9")
    tab.set_network(each(:lost_request(1), :lost_reply(1), :repeat(5s)))
    tab.click("Add to my shoes")
    wait(45s)
    expect fits_of(ann) == ["Ghost UK 9"] and tab.count(css("dialog")) == 0
  })
}

test "a size from another device isn't overwritten until the member says so"
    with scenarios, test_tabs {
  play(() => {
    ann = runner("ann")
    ann.send(Server.fits.report(list_model(signed_in("admin"), "Brooks Ghost"), uk(18)))
    (laptop, phone) = (ann.open_tab("/my-shoes"), ann.open_tab("/my-shoes", browser: "phone"))
    phone.click("Change Brooks Ghost")
    phone.click("11")
    laptop.click("Change Brooks Ghost")
    laptop.click("10")
    laptop.click("Save")
    phone.click("Save")
    expect phone.is_visible("You've reported size UK 10.") and fits_of(ann) == ["Ghost UK 10"]
    phone.click("Keep mine")
    phone.click("Save")
    expect fits_of(ann) == ["Ghost UK 11"]
  })
}

test "a number from one device is never paired with a scale from another"
    with scenarios, test_tabs {
  play(() => {
    (ann, ghost) = (runner("ann"), list_model(signed_in("admin"), "Brooks Ghost"))
    ann.send(Server.fits.report(ghost, uk(18)))
    phone = ann.open_tab("/my-shoes")
    phone.click("Change Brooks Ghost")
    phone.click("9½")
    _ = ann.send(Server.fits.change(ghost, Edit.of(uk(18), womens(22))))
    phone.click("Save")
    expect phone.is_visible("You've reported size US women's 11.")
    phone.click("Keep mine")
    phone.click("Save")
    expect fits_of(ann) == ["Ghost UK 9½"]
  })
}
