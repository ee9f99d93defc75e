// Who can set a model's label, and when it's assumed.
import calls { Edit }
import test_tabs
import server/scenarios { TestClient }
import ../share/sizes { Label }
import ./helpers/accounts { invited, signed_in }
import ./helpers/screens { assumed, column }
import ./helpers/shoes { ask_for, list_model, road_shoe, set_label }
import ./main { play }
import ./models { Details }
import ./requests

fn labels(member: TestClient) -> List<Label?> {
  member.send(Server.models.list()).map(model => model.details.label)
}

test "a member can't set a label, by a correction or by asking for a model" with scenarios {
  play(() => {
    (admin, ann, label) = (signed_in("admin"), invited("ann"), Label { men: 1, women: 5 })
    _ = list_model(admin, "Nike Pegasus")
    expect set_label(ann, "Pegasus", label) fails e and e.kind is :forbidden
    ann.send(Server.requests.ask(Details { ..road_shoe("Hoka Mach"), label }))
    admin.send(Server.requests.accept(ann.send(Server.requests.mine())[0].id))
    expect labels(ann) == [none, none]
  })
}

test "each half of a label is from 0 to 3" with scenarios {
  play(() => {
    (admin, pegasus) = (signed_in("admin"), road_shoe("Nike Pegasus"))
    labeled = Details { ..pegasus, label: Label { men: 0, women: 6 } }
    call = if each(false, true) {
      admin.new_call(Server.models.add(labeled))
    } else {
      id = admin.send(Server.models.add(pegasus))
      admin.new_call(Server.models.correct(id, Edit.of(pegasus, labeled)))
    }

    for (good, bad) in [
      (`"men":0`, `"men":7`),
      (`"men":0`, `"men":-1`),
      (`"women":6`, `"women":7`),
    ] {
      expect admin.post(call.path, call.body.replace(good, bad)).status() == 400
    }

    expect admin.post(call.path, call.body).status() == 200 and labels(admin) == [labeled.label]
  })
}

// ## Through the page

test "a moderator lists a model with its label, and a member sees it" with scenarios, test_tabs {
  play(() => {
    office = signed_in("admin").open_tab("/models")
    office.click("List a model")
    office.type("Brand", "Adidas")
    office.type("Model and version", "Boston")
    office.click("I know what its size label says")
    office.type("US men's, above UK", "+½")
    office.type("US women's, above UK", "+1½")
    office.click("List it")

    tab = invited("ann").open_tab("/models")
    expect column(tab, :label) == ["US men's +½, women's +1½"]
    tab.click("Ask for a model")
    expect not tab.is_visible("I know what its size label says")
  })
}

test "an accepted request's label is assumed until a moderator sets it" with scenarios, test_tabs {
  play(() => {
    _ = ask_for(invited("ann"), "Hoka Mack")
    office = signed_in("admin").open_tab("/models")
    office.click("List Hoka Mack")
    expect column(office, :label) == [assumed]

    office.click("Change Hoka Mack")
    office.click("Correct it")
    office.type("Model and version", "Mach")
    office.click("Save")
    expect column(office, :label) == [assumed]

    for expected in ["US men's +1, women's +2", assumed] {
      office.click("Change Hoka Mach")
      office.click("Correct it")
      office.click("I know what its size label says")
      office.click("Save")
      expect column(office, :label) == [expected]
    }
  })
}
