// Choosing a scale, and entering fits in any of the three.
import test_tabs { css }
import server/scenarios
import ../share/sizes { Scale }
import ./fits
import ./helpers/accounts { invited, signed_in }
import ./helpers/shoes { fits_of, list_model, runner, uk }
import ./main { play }

test "a member can't add a fit until they've chosen a scale on My shoes" with scenarios, test_tabs {
  play(() => {
    (ann, ghost) = (invited("ann"), list_model(signed_in("admin"), "Brooks Ghost"))
    expect ann.send(Server.fits.report(ghost, uk(19))) fails e
      and e.message == "Choose your scale on My shoes first."

    tab = ann.open_tab("/my-shoes")
    expect tab.is_disabled("Use this scale") and tab.count(css(".alert")) == 0
    tab.type("Choose your scale", "US women's")
    expect ann.send(Server.fits.my_scale()) is none
    tab.click("Use this scale")
    expect tab.texts(css("[aria-pressed=true]")) == ["US women's"]
    tab.click("US men's")
    expect ann.send(Server.fits.my_scale()) == Scale.us_men
    expect signed_in("admin").send(Server.fits.my_scale()) is none
    ann.send(Server.fits.report(ghost, uk(19)))
  })
}

test "a new fit's dialog asks for the scale first, on either screen" with scenarios, test_tabs {
  play(() => {
    (ann, ghost) = (invited("ann"), list_model(signed_in("admin"), "Brooks Ghost"))
    tab = ann.open_tab("/?shoe={ghost}")
    if each(false, true) {
      tab.click("I've worn this one")
    } else {
      tab.visit("/my-shoes")
      tab.type("Add a pair", "ghost")
      tab.press("enter")
    }

    expect not tab.is_visible("Add to my shoes")
    tab.type(css("dialog select"), "US men's")
    tab.click(css("dialog button", text: "Use this scale"))
    tab.click("9")
    tab.click("Add to my shoes")
    expect fits_of(ann) == ["Ghost US men's 9"] and tab.count(css("dialog")) == 0
  })
}

test "a fit keeps the number and the scale that were entered" with scenarios, test_tabs {
  play(() => {
    (bo, _) = (runner("bo", scale: :us_women), list_model(signed_in("admin"), "Nike Pegasus"))
    tab = bo.open_tab("/my-shoes")
    tab.type("Add a pair", "pegasus")
    tab.press("enter")
    expect tab.texts(css(".scales label")) == ["UK", "US men's", "US women's"]
    expect tab.is_checked(css("input[value=us_women]"))
    tab.click(css("input[value=us_men]"))
    tab.click("8½")
    tab.click("Add to my shoes")
    tab.click("UK")
    expect tab.texts(css(".box .size")) == ["US men's 8½"]

    tab.click("Change Nike Pegasus")
    expect tab.is_checked(css("input[value=us_men]")) and tab.is_checked("8½")
    tab.click(css("input[value=us_women]"))
    tab.click("10")
    tab.click("Save")
    expect tab.texts(css(".box .size")) == ["US women's 10"]
  })
}
