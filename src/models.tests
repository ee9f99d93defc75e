import test_tabs { css, open_tab, wait }
import server/scenarios { anonymous, becomes_true }
import ./helpers/accounts { invited, sign_in_by_form, signed_in }
import ./helpers/clubs { small_club }
import ./helpers/screens { assumed, panel }
import ./helpers/shoes { list_model, road_shoe, runner }
import ./main { play }
import ./requests

test "only a moderator lists a model, and only members see it" with scenarios {
  play(() => {
    (mo, ann) = (invited("mo", :moderator), invited("ann"))
    expect list_model(ann, "Nike Pegasus") fails e and e.kind is :forbidden
    id = list_model(mo, "Brooks Ghost")
    expect ann.send(Server.models.list())
      == [ListedModel { id, details: road_shoe("Brooks Ghost") }]
    expect anonymous().send(Server.models.list()) fails e and e.kind is :signed_out
  })
}

test "no model is listed twice, whatever its capitals or spacing" with scenarios {
  play(() => {
    admin = signed_in("admin")
    _ = list_model(admin, "Brooks  Ghost   16 ")
    for title in ["Brooks Ghost 16", "BROOKS ghost16", "Brooks Ghost\u{a0}16"] {
      expect list_model(admin, title) fails e
        and e.message == "The Brooks Ghost 16 is already listed."
    }
  })
}

test "a name that's pasted with an invisible character is the same model" with scenarios {
  play(() => {
    admin = signed_in("admin")
    _ = list_model(admin, "Brooks Ghost 16")
    expect list_model(admin, "Brooks Ghost\u{200b} 16") fails e
      and e.message == "The Brooks Ghost 16 is already listed."
    expect list_model(admin, "Brooks \u{200e}") fails e and e.kind is :invalid
  })
}

// Spaces, controls, joiners, direction marks, fillers, variation selectors and tags.
const inkless: [Str] = [
  " ", "\n", "\u{0}", "\u{1f}", "\u{7f}", "\u{85}", "\u{a0}", "\u{ad}", "\u{34f}", "\u{61c}",
  "\u{200b}", "\u{200d}", "\u{200e}", "\u{2028}", "\u{202e}", "\u{2060}", "\u{2066}", "\u{3000}",
  "\u{3164}", "\u{fe0f}", "\u{feff}", "\u{e0041}",
]

// Each says where to put an inkless character, and which one.
type Smudges = List<(u8, u8)> where it.size <= 8

fn smudged(text: Str, smudges: Smudges) -> Text {
  var letters = text.chars.map(letter => "{letter}")
  for (place, which) in smudges {
    letters.insert(Int(place) % (letters.size + 1), inkless[Int(which) % inkless.size])
  }

  letters.join("")
}

test "no route takes a title that looks like a listed one, or looks blank" (
  in_brand: Smudges,
  in_name: Smudges,
) with scenarios {
  set_time_limit(5m)
  play(() => {
    admin = signed_in("admin")
    _ = list_model(admin, "Hoka {smudged("Mach 6", in_brand)}")
    (other_id, other) = (list_model(admin, "Hoka Mach 5"), road_shoe("Hoka Mach 5"))
    var refused: List<Details> = [
      Details { brand: smudged("Hoka", in_brand), name: smudged("Mach 6", in_name) },
    ]

    if Brand.of(smudged("", in_brand)) is some(brand) { refused.push(Details { ..other, brand }) }
    if ModelName.of(smudged("", in_name)) is some(name) { refused.push(Details { ..other, name }) }
    for details in refused {
      correction = Server.models.correct(other_id, Edit.of(other, details))
      expect admin.send(correction) fails e and e.kind is :invalid
      expect admin.send(Server.models.add(details)) fails e and e.kind is :invalid
      expect admin.send(Server.requests.ask(details)) fails e and e.kind is :invalid
    }
  })
}

test "a name that's only unusual spaces is refused, so tidying never leaves one empty" {
  for space in ["\u{a0}", "\u{85}", "\u{200b}", "\u{2028}", "\u{3000}", "\u{feff}", "\u{1f}"] {
    expect ModelName.of(space) is none or ModelName.of(single_spaced(space)) is not none
  }
}

test "a correction may respell a model, but not give it another's title" with scenarios {
  play(() => {
    admin = signed_in("admin")
    (id, _) = (list_model(admin, "Asics Nimbus"), list_model(admin, "Asics Kayano"))
    was = road_shoe("Asics Nimbus")
    expect admin.send(Server.models.correct(id, Edit.of(was, road_shoe("Asics Kayano")))) fails e
      and e.message == "The Asics Kayano is already listed."
    respelling = Server.models.correct(id, Edit.of(was, road_shoe("ASICS Nimbus")))
    expect invited("ann").send(respelling) fails e and e.kind is :forbidden
    expect admin.send(respelling).brand == "ASICS"
  })
}

test "a model isn't corrected or removed from a screen that's out of date" with scenarios {
  play(() => {
    (admin, was) = (signed_in("admin"), road_shoe("Nike Pegasis"))
    id = admin.send(Server.models.add(was))
    _ = admin.send(Server.models.correct(id, Edit.of(was, road_shoe("Nike Pegasus"))))
    expect admin.send(Server.models.correct(id, Edit.of(was, road_shoe("Nike Vomero")))) fails e
      and e.code == "changed_elsewhere"
    expect admin.send(Server.models.remove(Seen.of(ListedModel { id, details: was }))) fails e
      and e.code == "changed_elsewhere"
  })
}

// ## Through the page

test "a model that a moderator lists appears on a member's screen" with scenarios, test_tabs {
  play(() => {
    (office, ann) = (signed_in("admin").open_tab("/models"), open_tab("/models", browser: "phone"))
    _ = invited("ann")
    sign_in_by_form(ann, "ann", "a-password")
    expect ann.is_visible("No models have been listed yet.") and not ann.is_visible("List a model")

    office.click("List a model")
    office.type("Brand", "Hoka")
    office.type("Model and version", "Speedgoat 6")
    office.type("Made for", "Trail")
    office.click("List it")
    expect becomes_true(2s, () => ann.is_visible("The club lists 1 model."))
    expect ann.texts(css("tbody td"))
      == ["Hoka Speedgoat 6", "Trail", "0", "Not compared yet", "No suggestion", assumed]
  })
}

test "a moderator corrects a model, but not to a blank, and then removes it"
    with scenarios, test_tabs {
  play(() => {
    admin = signed_in("admin")
    _ = list_model(admin, "Nike Pegasis")
    tab = admin.open_tab("/models")
    tab.click("Change Nike Pegasis")
    tab.click("Correct it")
    tab.type("Model and version", " ")
    tab.click("Save")
    expect tab.is_visible("Enter a model of up to 50 characters.")
    tab.type("Model and version", "Pegasus")
    tab.click("Save")
    tab.click("Change Nike Pegasus")
    tab.click("Remove it")
    tab.click("Remove")
    expect tab.is_visible("No models have been listed yet.")
  })
}

type Meanwhile = listing | report | renaming

test "a correction stays open, whatever pushes its row off the page" with scenarios, test_tabs {
  play(() => {
    admin = signed_in("admin")
    id = list_model(admin, "Nike Pegasis")
    for version in 1..25 { _ = list_model(admin, "Adidas Boston {version}") }
    _ = list_model(admin, "Topo Phantom")
    (tab, meanwhile) =
      (admin.open_tab("/models"), each(Meanwhile.listing, Meanwhile.report, Meanwhile.renaming))
    if meanwhile is :report { tab.click(css("th button", text: "Runners")) }
    tab.click("Change Nike Pegasis")
    tab.click("Correct it")
    tab.type("Model and version", "Pegasus")
    match meanwhile {
      :listing => _ = list_model(admin, "Brooks Ghost")
      :report => _ = runner("ann", [("Pegasis", 18)])
      :renaming => {
        renaming = Edit.of(road_shoe("Nike Pegasis"), road_shoe("Zoom Pegasis"))
        _ = admin.send(Server.models.correct(id, renaming))
      }
    }

    wait(3s)
    expect not tab.texts(css("tbody a")).any(title => title.contains("Pegasis"))
    tab.click("Save")
    if meanwhile is :renaming {
      expect tab.is_visible("This changed while you were editing.")
      tab.click("Save")
    }

    expect admin.send(Server.models.list())[0].details.name == "Pegasus"
  })
}

test "the table says how each model runs, and the member's size in it" with scenarios, test_tabs {
  play(() => {
    tab = small_club().open_tab("/models")
    expect tab.texts(css("tbody td")).chunks(6).map(cells => cells.join(" | ")) == [
      "Adidas Boston | Road | 1 | Runs ½ small | Try 10 rests on one runner | {assumed}",
      "Altra Torin | Road | 1 | Runs ½ large for its group | No suggestion | {assumed}",
      "Brooks Ghost | Road | 4 | Runs ½ large | You wear 9 | {assumed}",
      "Hoka Clifton | Road | 1 | Runs 1 large | Try 8½ rests on one runner | {assumed}",
      "Nike Pegasus | Road | 4 | Typical fit | Try 9½ | {assumed}",
      "On Cloud | Road | 0 | Not compared yet | No suggestion | {assumed}",
      "Topo Phantom | Road | 1 | Runs ½ small for its group | No suggestion | {assumed}",
    ]

    tab.click(css("th button", text: "How it runs"))
    expect tab.texts(css("tbody a"))[0] == "Hoka Clifton"
    tab.click("Hoka Clifton")
    expect panel(tab).size == "8½"

    office = signed_in("admin").open_tab("/models")
    office.click("Change Brooks Ghost")
    expect office.is_disabled("It has fits, so it can't be removed")
  })
}
