// Follows the steps under "Try it" in README.md.
import test_tabs { BrowserTab, open_tab }
import server/scenarios { checkpoint }
import ./helpers/accounts { mailed_code, sign_in_by_form }
import ./helpers/screens { add_pair, find, panel }
import ./main { play }

fn choose_uk(tab: BrowserTab) {
  tab.click("My shoes")
  tab.type("Choose your scale", "UK")
  tab.click("Use this scale")
}

test "an empty club gets as far as its first suggested size" with scenarios, test_tabs {
  play(() => {
    tab = open_tab("/")
    sign_in_by_form(tab, "admin", "a-password")
    tab.click("Models")
    for (brand, name) in [("Brooks", "Ghost"), ("Nike", "Pegasus")] {
      tab.click("List a model")
      tab.type("Brand", brand)
      tab.type("Model and version", name)
      tab.click("List it")
    }

    choose_uk(tab)
    add_pair(tab, "Ghost", "9")
    add_pair(tab, "Pegasus", "9½")

    since = checkpoint()
    tab.click("People")
    tab.type("Their name", "Ann")
    tab.type("Their email", "ann@example.com")
    tab.click("Invite")
    tab.visit("/reset#{mailed_code("ann", since)}")
    tab.type("Password", "anns-first-shoes")
    tab.click("Set password")
    tab.click("Sign in with it")
    sign_in_by_form(tab, "ann", "anns-first-shoes")

    choose_uk(tab)
    add_pair(tab, "Ghost", "7")
    tab.click("Find my size")
    find(tab, "Pegasus")
    expect panel(tab).chain == ["UK 7", "Go up ½, from 1 runner", "UK 7½"]
    expect panel(tab).size == "7½" and panel(tab).warning.contains("just one runner")
  })
}
