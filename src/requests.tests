import calls { Edit }
import test_tabs { css, wait }
import server/scenarios
import ./helpers/accounts { invited, signed_in }
import ./helpers/shoes { ask_for, list_model, road_shoe }
import ./main { play }

test "listing a model answers everyone who asked for it" with scenarios {
  play(() => {
    (ann, bo, admin) = (invited("ann"), invited("bo"), signed_in("admin"))
    (first, second) = (ask_for(ann, "Hoka Mach"), ask_for(bo, "HOKA mach"))
    _ = ask_for(bo, "Nike Vomero")
    admin.send(Server.requests.accept(first))
    expect ann.send(Server.models.list()).map(model => model.details) == [road_shoe("Hoka Mach")]
    expect admin.send(Server.requests.accept(second)) fails e
      and e.message == "That request has already been answered or withdrawn."
    expect bo.send(Server.requests.mine()).size == 1
    _ = list_model(admin, "Nike Vomero")
    expect admin.send(Server.requests.waiting()).is_empty()
  })
}

test "correcting a model to the name that was asked for clears even a declined request"
    with scenarios {
  play(() => {
    (ann, bo, mo) = (invited("ann"), invited("bo"), invited("mo", :moderator))
    id = list_model(mo, "Hoka Mack")
    _ = ask_for(ann, "Hoka Mach")
    mo.send(Server.requests.decline(ask_for(bo, "Hoka Mach")))
    _ = mo.send(Server.models.correct(id, Edit.of(road_shoe("Hoka Mack"), road_shoe("Hoka Mach"))))
    for asker in [ann, bo] { expect asker.send(Server.requests.mine()).is_empty() }
    expect mo.send(Server.requests.waiting()).is_empty()
  })
}

test "only a moderator answers a request, and only its asker withdraws it" with scenarios {
  play(() => {
    (ann, bo, admin) = (invited("ann"), invited("bo"), signed_in("admin"))
    id = ask_for(ann, "Hoka Mach")
    expect ann.send(Server.requests.accept(id)) fails e and e.kind is :forbidden
    expect bo.send(Server.requests.decline(id)) fails e and e.kind is :forbidden
    expect bo.send(Server.requests.waiting()) fails e and e.kind is :forbidden
    expect bo.send(Server.requests.withdraw(id)) fails e and e.kind is :not_found
    admin.send(Server.requests.decline(id))
    expect admin.send(Server.requests.accept(id)) fails e and e.kind is :not_found
    ann.send(Server.requests.withdraw(id))
  })
}

test "nobody asks for what's listed, asks twice, or has more than ten requests" with scenarios {
  play(() => {
    (ann, _) = (invited("ann"), list_model(signed_in("admin"), "Nike Vomero"))
    expect ask_for(ann, "nike vomero") fails e and e.message == "The Nike Vomero is already listed."
    for version in 1..=10 { _ = ask_for(ann, "Hoka Mach {version}") }
    expect ask_for(ann, "Hoka Mach 1") fails e and e.message.contains("already asked")
    expect ask_for(ann, "Hoka Mach 11") fails e and e.message.contains("10 requests at a time")
  })
}

test "a member asks for two models, and sees one listed and one declined"
    with scenarios, test_tabs {
  play(() => {
    (ann, office) = (invited("ann").open_tab("/models"), signed_in("admin").open_tab("/models"))
    for name in ["Mach", "Slipper"] {
      ann.click("Ask for a model")
      ann.type("Brand", "Hoka")
      ann.type("Model and version", name)
      ann.click("Ask the moderators")
    }

    wait(3s)
    expect office.has_text(css(".waiting-count"), "2")
    expect office.texts(css(".requests small")) == ["Road · from ann", "Road · from ann"]
    office.click("List Hoka Mach")
    office.click("Decline Hoka Slipper")
    expect office.count(css(".waiting-count")) == 0

    wait(3s)
    expect ann.texts(css("tbody a")) == ["Hoka Mach"]
    expect ann.texts(css(".requests small")) == ["Declined by a moderator"]
    ann.click("Remove the request for Hoka Slipper")
    expect not ann.is_visible("You asked for")
  })
}
