// What members are told when their fits are in different scales. The numbers are in half sizes.
import calls { Edit }
import test_tabs { css }
import server/scenarios { TestClient, becomes_true, kill, start }
import ../share/sizes { Label }
import ./fits
import ./helpers/accounts { signed_in }
import ./helpers/screens { assumed, card_sizes, column, find, panel, warned_cards }
import ./helpers/shoes {
  fits_of, mens, model_id, report, road_shoe, runner, set_label, uk, with_scale, womens,
}
import ./main { play }
import ./models { Details }
import ./network

fn list_three_models() {
  admin = signed_in("admin")
  for (title, label) in [
    ("Brooks Ghost", Label { men: 2, women: 4 }),
    ("Nike Pegasus", Label { men: 2, women: 5 }),
    ("Adidas Boston", Label { men: 1, women: 3 }),
  ] {
    _ = admin.send(Server.models.add(Details { ..road_shoe(title), label }))
  }
}

fn ann_and_bo() -> (TestClient, TestClient) {
  list_three_models()
  bo = runner("bo")
  report(bo, "Ghost", womens(18))
  report(bo, "Pegasus", mens(17))
  (runner("ann", [("Ghost", 20)], scale: :us_women), bo)
}

test "a suggestion is in the member's scale, and its chain is in UK" with scenarios, test_tabs {
  play(() => {
    tab = ann_and_bo().0.open_tab("/")
    expect card_sizes(tab) == ["10", "11", "?"] and tab.texts(css(".difference text")) == ["+½"]
    expect tab.texts(css(".units"))
      == ["Cards are in US women's sizes. Differences, and how models run, are in UK sizes."]
    find(tab, "pegasus")
    expect panel(tab).sizes == "US women's | 11 | UK 8½ · US men's 9½"
    expect tab.texts(css(".advice .label")) == ["Label: US men's +1, women's +2½"]
    expect panel(tab).chain == [
      "Your US women's 10 is UK 8",
      "UK 8",
      "Go up ½, from 1 runner",
      "UK 8½",
      "UK 8½ is US women's 11",
    ]

    tab.click("Models")
    expect tab.is_visible("Your US women's size")
    expect column(tab, :size) == ["No suggestion", "You wear 10", "Try 11 rests on one runner"]
  })
}

test "the same size in another scale changes nothing that others are sent" with scenarios {
  play(() => {
    (ann, bo) = ann_and_bo()
    (pegasus, before) = (model_id(bo, "Pegasus"), ann.post_call(Server.network.overview()))
    for (was, now) in [(mens(17), uk(15)), (uk(15), womens(20))] {
      _ = bo.send(Server.fits.change(pegasus, Edit.of(was, now)))
      expect ann.post_call(Server.network.overview()).body == before.body
    }

    expect bo.send(Server.fits.report(pegasus, mens(17))) fails e
      and e.message == "You've already reported size US women's 10 in this model."
  })
}

test "the same size in another scale leaves the member's own suggestion alone" with scenarios {
  play(() => {
    ann = ann_and_bo().0
    for (was, now) in [(womens(20), uk(16)), (uk(16), mens(18))] {
      _ = ann.send(Server.fits.change(model_id(ann, "Ghost"), Edit.of(was, now)))
      expect ann.send(Server.network.overview()).shoes[1].advice is :suggested(why)
        and why.size == sizes.InEachScale { uk: 17, us_men: 19, us_women: 22 }
    }
  })
}

test "a later choice of scale changes the cards, and not the fits" with scenarios, test_tabs {
  play(() => {
    tab = ann_and_bo().0.open_tab("/my-shoes")
    tab.click("UK")
    expect tab.texts(css(".box .size")) == ["US women's 10"]
    tab.click("Find my size")
    expect card_sizes(tab) == ["8", "8½", "?"]
    expect tab.texts(css(".units")) == ["All sizes and differences are in UK."]
    find(tab, "ghost")
    expect panel(tab).sizes == "US women's | 10 | UK 8 · US men's 9"
  })
}

test "runners in three scales can all agree on a link" with scenarios, test_tabs {
  play(() => {
    (ann, bo) = ann_and_bo()
    _ = runner("cy", [("Pegasus", 18), ("Boston", 19)])
    _ = runner("di", [("Pegasus", 17), ("Boston", 16)], scale: :us_women)
    _ = runner("ed", [("Pegasus", 22), ("Boston", 22)], scale: :us_men)
    (hers, his) = (ann.open_tab("/"), bo.open_tab("/"))
    expect warned_cards(hers) == ["Pegasus", "Boston"] and warned_cards(his).is_empty()
    find(hers, "boston")
    expect panel(hers).sizes == "US women's | 10½ | UK 9 · US men's 9½"
    find(his, "boston")
    expect panel(his).sizes == "UK | 8 | US men's 8½ · US women's 9½"
    expect panel(his).chain
      == ["Your US men's 8½ is UK 7½", "UK 7½", "Go up ½, from 3 runners", "UK 8"]
  })
}

test "correcting a label changes links and suggestions at once, and no fit"
    with scenarios, test_tabs {
  play(() => {
    ((ann, bo), admin) = (ann_and_bo(), signed_in("admin"))
    tab = ann.open_tab("/")
    find(tab, "pegasus")
    set_label(admin, "Pegasus", Label { men: 1, women: 5 })
    corrected = "US women's | 11½ | UK 9 · US men's 9½"
    expect becomes_true(3s, () => panel(tab).sizes == corrected)
    kill()
    start([])
    tab.reload()
    expect panel(tab).sizes == corrected and tab.texts(css(".difference text")) == ["+1"]
    expect fits_of(bo) == ["Ghost US women's 9", "Pegasus US men's 8½"]
  })
}

test "an assumed label says so beside the suggestion" with scenarios, test_tabs {
  play(() => {
    ann = ann_and_bo().0
    set_label(signed_in("admin"), "Pegasus", none)
    tab = ann.open_tab("/?shoe={model_id(ann, "Pegasus")}")
    expect tab.texts(css(".advice .label")) == ["Label: {assumed}"]
    expect tab.texts(css(".conversion"))
      == ["Your US women's 10 is UK 8", "UK 8½ is US women's 10½, by an assumed label"]
  })
}

test "a size outside 1 to 18 counts, and is a dash in just that scale" with scenarios, test_tabs {
  play(() => {
    list_three_models()
    child = runner("flo", [("Ghost", 2), ("Pegasus", 4)], scale: :us_women)
    flo = with_scale(child, :uk).open_tab("/")
    expect card_sizes(flo) == ["–", "–", "?"] and flo.texts(css(".difference text")) == ["+½"]

    hal = runner("hal", [("Ghost", 4)], scale: :us_women).open_tab("/")
    find(hal, "pegasus")
    expect panel(hal).sizes == "US women's | 3 | UK – · US men's 1½"

    gus = with_scale(runner("gus", [("Ghost", 32)]), :us_women).open_tab("/")
    expect card_sizes(gus) == ["18", "–", "?"]
    expect gus.is_visible("From your 1 pair, the club can size you in 1 more model.")
    find(gus, "pegasus")
    expect panel(gus).sizes == "US women's | – | UK 16½ · US men's 17½"
    expect gus.is_visible("Outside sizes 1 to 18 in your scale")
    gus.click("Models")
    expect gus.is_visible("Try – (UK 16½ · US men's 17½)")
  })
}
