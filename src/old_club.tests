// Opens the data in old_club/, which a scene saved at commit db7b4fc, when anyone could join and
// invitations had no sender. Ann, Cy and Di joined by themselves. Ann has 10 in the Ghost, and the
// other two have 9 in the Ghost and 9½ in the Pegasus. Lee, an admin, has invited Bo as a member.
import calls { Edit, Seen }
import test_tabs { css }
import server/scenarios { becomes_true, day, kill, start, wait }
import ../share/sizes { Label, Scale }
import ./account
import ./fits
import ./helpers/accounts { accepts, id_of, invite, signed_in, waiting }
import ./helpers/races { race }
import ./helpers/screens { best_boxes, panel }
import ./helpers/shoes { advice_for, best_fit_of, fits_of, model_id, set_label, uk }
import ./main { play_on }
import ./models
import ./people

const bo_link = "27913a13907ed9344dc33d96cbc0b4bn"

const state_0: [u8] = embed "old_club/state.0"
const state_1: [u8] = embed "old_club/state.1"
const state_end: [u8] = embed "old_club/state.end"
const state_repeats: [u8] = embed "old_club/state.repeats"

fn play_a_day_later(scene: fn()) {
  files: [(Str, [u8])] = [
    ("data/state.0", state_0),
    ("data/state.1", state_1),
    ("data/state.end", state_end),
    ("data/state.repeats", state_repeats),
  ]

  play_on(files, () => {
    // Each scene uses the same idempotency keys, and the saved ones have now expired.
    wait(day + 1h)
    scene()
  })
}

test "those who joined by themselves keep their accounts and fits" with scenarios {
  play_a_day_later(() => {
    expect advice_for(signed_in("ann"), "Pegasus") == "Ghost 10 > Pegasus 10½"
  })
}

test "old fits count as UK, until their member's first choice gives them its scale" with scenarios {
  play_a_day_later(() => {
    (admin, ann, cy, di) = (signed_in("admin"), signed_in("ann"), signed_in("cy"), signed_in("di"))
    for fit in di.send(Server.fits.mine()) { di.send(Server.fits.remove(Seen.of(fit))) }
    expect ann.send(Server.models.list()).map(it => it.details.label) == [none, none]
    expect fits_of(cy) == ["Ghost 9", "Pegasus 9½"]
    expect ann.send(Server.fits.report(model_id(ann, "Pegasus"), uk(21))) fails e
      and e.kind is :invalid
    expect ann.send(Server.fits.change(model_id(ann, "Ghost"), Edit.of(uk(20), uk(21)))) fails e
      and e.kind is :invalid

    set_label(admin, "Ghost", Label { men: 2, women: 4 })
    set_label(admin, "Pegasus", Label { men: 2, women: 5 })
    expect advice_for(ann, "Pegasus") == "Ghost 10 > Pegasus 10½"
    for scale in [Scale.us_women, Scale.uk] {
      cy.send(Server.fits.choose_scale(scale))
      expect fits_of(cy) == ["Ghost US women's 9", "Pegasus US women's 9½"]
      expect advice_for(ann, "Pegasus") == "Ghost 10 > Pegasus 10" and fits_of(ann) == ["Ghost 10"]
      kill()
      start([])
    }
  })
}

test "a member with old fits sees bare numbers, and is asked to choose" with scenarios, test_tabs {
  play_a_day_later(() => {
    (admin, ann) = (signed_in("admin"), signed_in("ann"))
    set_label(admin, "Pegasus", Label { men: 2, women: 5 })
    address = "/?shoe={model_id(ann, "Pegasus")}"
    tab = ann.open_tab(address)
    expect panel(tab).sizes == "10½"
      and panel(tab).chain == ["10", "Go up ½, from 2 runners", "10½"]
    expect tab.texts(css(".units")) == ["Differences, and how models run, are in UK sizes."]
    for name in ["cy", "di"] { signed_in(name).send(Server.fits.choose_scale(:us_women)) }
    expect becomes_true(3s, () => panel(tab).sizes == "10")

    tab.click("Choose yours on My shoes")
    warning = "gives its scale to all of your pairs at once, keeping their numbers"
    expect tab.texts(css(".box .size")) == ["10"] and tab.has_text(css(".first-scale"), warning)
    tab.click("Change Brooks Ghost")
    expect tab.has_text(css("dialog"), warning) and not tab.is_visible("Save")
    tab.type(css("dialog select"), "US women's")
    tab.click(css("dialog button", text: "Use this scale"))
    expect tab.is_checked("10") and tab.is_checked(css("input[value=us_women]"))
    tab.click("Cancel")
    expect tab.texts(css(".box .size")) == ["US women's 10"]

    tab.visit(address)
    expect panel(tab).sizes == "US women's | 10½ | UK 8 · US men's 9"
      and tab.count(css(".reminder")) == 0
  })
}

test "an old pair is marked without a scale, and keeps the mark once it has one"
    with scenarios, test_tabs {
  play_a_day_later(() => {
    for name in ["ann", "cy", "di"] { expect best_fit_of(signed_in(name)) is none }
    cy = signed_in("cy")
    tab = cy.open_tab("/my-shoes")
    tab.click("Mark as best fit: Nike Pegasus")
    expect best_boxes(tab) == ["Nike Pegasus"] and fits_of(cy) == ["Ghost 9", "Pegasus 9½"]
    expect advice_for(signed_in("ann"), "Pegasus") == "Ghost 10 > Pegasus 10½"
    tab.type("Choose your scale", "US men's")
    tab.click("Use this scale")
    expect tab.texts(css(".box .size")) == ["US men's 9", "US men's 9½"]
    expect best_boxes(tab) == ["Nike Pegasus"]
  })
}

test "two first choices at once give all of a member's fits the same scale" with scenarios {
  play_a_day_later(() => {
    cy = signed_in("cy")
    _ = race([Scale.uk, Scale.us_men].map(scale => cy.new_call(Server.fits.choose_scale(scale))))
    expect fits_of(cy).join(", ") is "Ghost UK 9, Pegasus UK 9½"
      | "Ghost US men's 9, Pegasus US men's 9½"
  })
}

test "an old invitation belongs to nobody, and works even if its sender goes" with scenarios {
  play_a_day_later(() => {
    admin = signed_in("admin")
    if each(false, true) {
      admin.send(Server.people.set_disabled(id_of(admin, "lee"), true))
    }

    expect waiting() == ["bo by nobody"] and accepts(bo_link)
    expect signed_in("bo").send(Server.account.my_name()) == "bo"
  })
}

test "an old invitation passes to whoever sends it again or changes its role" with scenarios {
  play_a_day_later(() => {
    (admin, lee) = (signed_in("admin"), signed_in("lee"))
    is_sent_again = each(false, true)
    if is_sent_again {
      _ = invite(lee, "bo")
    } else {
      lee.send(Server.people.set_role(id_of(lee, "bo"), :moderator))
    }

    expect waiting() == ["bo by lee"]
    admin.send(Server.people.set_disabled(id_of(admin, "lee"), true))
    expect waiting().is_empty() and not accepts(bo_link)
  })
}
