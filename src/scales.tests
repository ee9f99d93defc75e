// Choosing a scale, and entering fits in any of the three.
import test_tabs { css }
import server/scenarios
import ../share/sizes { Scale }
import ./account { joined, signed_in }
import ./fits { fits_of }
import ./main { play }
import ./models { list_model }

test "a member can't add a fit until they've chosen a scale on My shoes" with scenarios, test_tabs {
  play(() => {
    (ann, ghost) = (joined("ann"), list_model(signed_in("admin"), "Brooks Ghost"))
    expect ann.send(Server.fits.report(ghost, 19)) fails e
      and e.message == "Choose your scale on My shoes first."

    tab = ann.open_tab("/my-shoes")
    expect tab.is_disabled("Use this scale") and tab.count(css(".alert")) == 0
    tab.type("Choose your scale", "US women's")
    expect ann.send(Server.fits.my_scale()) is none
    tab.click("Use this scale")
    expect tab.texts(css("[aria-pressed=true]")) == ["US women's"]
    tab.click("US men's")
    expect ann.send(Server.fits.my_scale()) == Scale.us_men
    expect signed_in("admin").send(Server.fits.my_scale()) is none
    ann.send(Server.fits.report(ghost, 19))
  })
}

test "a new fit's dialog asks for the scale first, on either screen" with scenarios, test_tabs {
  play(() => {
    (ann, ghost) = (joined("ann"), list_model(signed_in("admin"), "Brooks Ghost"))
    tab = ann.open_tab("/?shoe={ghost}")
    if each(false, true) {
      tab.click("I've worn this one")
    } else {
      tab.visit("/my-shoes")
      tab.type("Add a pair", "ghost")
      tab.press("enter")
    }

    expect not tab.is_visible("Add to my shoes")
    tab.type(css("dialog select"), "US men's")
    tab.click(css("dialog button", text: "Use this scale"))
    tab.click("9")
    tab.click("Add to my shoes")
    expect fits_of(ann) == ["Ghost 9"] and tab.count(css("dialog")) == 0
  })
}
