// Marking a pair as the one that fits best.
import calls { Edit, Seen }
import test_tabs { BrowserTab, css }
import server/scenarios { TestClient, becomes_true, kill, start }
import ../share/sizes { InEachScale }
import ./fits
import ./helpers/accounts { signed_in }
import ./helpers/screens { add_pair, best_boxes, column, find, panel, warned_cards }
import ./helpers/shoes {
  advice_for, best_fit_of, fits_of, list_model, model_id, report, runner, uk, womens,
}
import ./main { play }
import ./models
import ./network

fn mark(member: TestClient, name: Str) {
  member.send(Server.fits.mark_best_fit(model_id(member, name)))
}

fn clear(member: TestClient, name: Str) {
  member.send(Server.fits.clear_best_fit(model_id(member, name)))
}

fn remove(member: TestClient, name: Str) {
  for fit in member.send(Server.fits.mine()) {
    if fit.model.details.name == name { member.send(Server.fits.remove(Seen.of(fit))) }
  }
}

// Returns Ann. One runner links her Ghost to the Pegasus, and two link her roomy Clifton to it.
fn ann_with_two_pairs() -> TestClient {
  admin = signed_in("admin")
  for title in ["Brooks Ghost", "Nike Pegasus", "Hoka Clifton", "Adidas Boston", "On Cloud"] {
    _ = list_model(admin, title)
  }

  _ = runner("bo", [("Ghost", 18), ("Pegasus", 19)])
  _ = runner("cy", [("Clifton", 16), ("Pegasus", 17)])
  _ = runner("di", [("Clifton", 20), ("Pegasus", 21)])
  runner("ann", [("Ghost", 16), ("Clifton", 17)])
}

test "a member marks a pair, moves the mark and clears it, and no fit changes" with scenarios {
  play(() => {
    ann = ann_with_two_pairs()
    expect best_fit_of(ann) is none
    for name in ["Ghost", "Clifton"] {
      mark(ann, name)
      kill()
      start([])
      expect best_fit_of(ann) == name and best_fit_of(signed_in("bo")) is none
    }

    clear(ann, "Clifton")
    expect best_fit_of(ann) is none and fits_of(ann) == ["Ghost UK 8", "Clifton UK 8½"]
  })
}

test "clearing or removing another pair leaves the mark where it is" with scenarios {
  play(() => {
    ann = ann_with_two_pairs()
    mark(ann, "Ghost")
    clear(ann, "Clifton")
    remove(ann, "Clifton")
    clear(signed_in("bo"), "Ghost")
    remove(signed_in("bo"), "Ghost")
    expect best_fit_of(ann) == "Ghost"
  })
}

// ## Suggestions

const from_ghost = "Ghost 8 > Pegasus 8½"
const from_clifton = "Clifton 8½ > Pegasus 9"

fn ann_with_best_ghost() -> TestClient {
  ann = ann_with_two_pairs()
  mark(ann, "Ghost")
  ann
}

fn all_sent_to(member: TestClient) -> List<Text> {
  [
    member.post_call(Server.network.overview()).body,
    member.post_call(Server.models.list()).body,
    member.post_call(Server.fits.mine()).body,
    member.post_call(Server.fits.my_best_fit()).body,
  ]
}

test "a suggestion follows the mark, and nothing that others are sent changes" with scenarios {
  play(() => {
    ann = ann_with_two_pairs()
    others = [signed_in("bo"), signed_in("admin")]
    (hers, theirs) = (all_sent_to(ann), others.map(all_sent_to))
    expect advice_for(ann, "Pegasus") == from_clifton
    for (name, advice) in [("Ghost", from_ghost), ("Clifton", from_clifton)] {
      mark(ann, name)
      expect advice_for(ann, "Pegasus") == advice and others.map(all_sent_to) == theirs
    }

    clear(ann, "Clifton")
    expect all_sent_to(ann) == hers and others.map(all_sent_to) == theirs
  })
}

test "a longer way starts from the best fit too, and an unworn model has none" with scenarios {
  play(() => {
    ann = ann_with_best_ghost()
    _ = runner("ed", [("Pegasus", 14), ("Boston", 16)])
    expect advice_for(ann, "Boston") == "Ghost 8 > Pegasus 8½ > Boston 9½"
    expect advice_for(ann, "Cloud") == "unconnected"
    mark(ann, "Clifton")
    expect advice_for(ann, "Boston") == "Clifton 8½ > Pegasus 9 > Boston 10"
    expect advice_for(ann, "Cloud") == "unconnected"
  })
}

// SPEC.md says that the fewest links win, so a best fit only decides among the shortest chains.
test "a chain with fewer links is still followed, from whichever pair" with scenarios {
  play(() => {
    ann = ann_with_best_ghost()
    _ = runner("ed", [("Pegasus", 14), ("Boston", 16)])
    _ = runner("flo", [("Clifton", 14), ("Boston", 17)])
    expect advice_for(ann, "Boston") == "Clifton 8½ > Boston 10"
    expect advice_for(ann, "Pegasus") == from_ghost
  })
}

test "changing the pair's number and scale keeps the mark" with scenarios {
  play(() => {
    ann = ann_with_best_ghost()
    _ = ann.send(Server.fits.change(model_id(ann, "Ghost"), Edit.of(uk(16), womens(19))))
    expect best_fit_of(ann) == "Ghost"
    expect ann.send(Server.network.overview()).shoes[1].advice is :suggested(why)
      and why.size == InEachScale { uk: 16, us_men: 18, us_women: 20 }
  })
}

test "removing the pair clears the mark, and reporting it again doesn't bring it back"
    with scenarios {
  play(() => {
    ann = ann_with_best_ghost()
    remove(ann, "Ghost")
    expect best_fit_of(ann) is none and advice_for(ann, "Pegasus") == from_clifton
    report(ann, "Ghost", uk(16))
    expect best_fit_of(ann) is none and advice_for(ann, "Pegasus") == from_clifton
  })
}

test "a model that isn't among their shoes can't be marked, and the mark stays" with scenarios {
  play(() => {
    (ann, bo) = (ann_with_best_ghost(), signed_in("bo"))
    for id in [model_id(ann, "Pegasus"), "unlisted", ""] {
      expect ann.send(Server.fits.mark_best_fit(id)) fails e
        and e.message == "That pair isn't among your shoes."
    }

    mark(bo, "Pegasus")
    expect best_fit_of(ann) == "Ghost" and best_fit_of(bo) == "Pegasus"
    expect advice_for(ann, "Pegasus") == from_ghost
  })
}

// ## Through the page

fn head_of_chain(tab: BrowserTab) -> List<Text> { tab.texts(css(".stop.owned > *")) }

test "marking a pair changes the size on every screen, and its warning" with scenarios, test_tabs {
  play(() => {
    tab = ann_with_two_pairs().open_tab("/")
    find(tab, "pegasus")
    expect panel(tab).sizes == "UK | 9 | US men's 10 · US women's 11"
      and warned_cards(tab).is_empty()
    expect head_of_chain(tab) == ["UK 8½", "Hoka Clifton", "Yours"]
    expect tab.count(css(".advice .warning, .other-start")) == 0
    tab.click("My shoes")
    expect best_boxes(tab).is_empty()
    tab.click("Mark as best fit: Brooks Ghost")
    if each(false, true) {
      kill()
      start([])
      tab.reload()
    }

    expect best_boxes(tab) == ["Brooks Ghost"]
    tab.click("Find my size")
    expect tab.texts(css(".bib:has(.warning-shape) .size")) == ["8½"]
      and warned_cards(tab) == ["Pegasus"]
    find(tab, "pegasus")
    expect panel(tab).sizes == "UK | 8½ | US men's 9½ · US women's 10½"
    expect head_of_chain(tab) == ["UK 8", "Brooks Ghost", "Best fit"]
    expect tab.texts(css(".advice .warning, .other-start"))
      == ["A link here rests on just one runner, so try the shoe on if you can."]
    tab.click("Models")
    expect column(tab, :size) == [
      "No suggestion",
      "You wear 8",
      "You wear 8½",
      "Try 8½ rests on one runner",
      "No suggestion",
    ]
  })
}

test "a mark is moved and cleared on My shoes, and other devices follow" with scenarios, test_tabs {
  play(() => {
    ann = ann_with_best_ghost()
    tab = ann.open_tab("/my-shoes")
    phone = ann.open_tab("/?shoe={model_id(ann, "Pegasus")}", browser: "phone")
    tab.click("Mark as best fit: Hoka Clifton")
    expect best_boxes(tab) == ["Hoka Clifton"] and tab.is_focused("Clear: Hoka Clifton")
    expect becomes_true(3s, () => head_of_chain(phone) == ["UK 8½", "Hoka Clifton", "Best fit"])
    tab.click("Clear: Hoka Clifton")
    expect best_boxes(tab).is_empty()
    expect becomes_true(3s, () => head_of_chain(phone) == ["UK 8½", "Hoka Clifton", "Yours"])
    expect panel(phone).sizes == "UK | 9 | US men's 10 · US women's 11"
  })
}

test "a pair that has just been marked can be removed, and comes back unmarked"
    with scenarios, test_tabs {
  play(() => {
    tab = ann_with_two_pairs().open_tab("/my-shoes")
    tab.click("Mark as best fit: Brooks Ghost")
    tab.click("Remove Brooks Ghost")
    tab.click("Remove")
    add_pair(tab, "ghost", "8")
    expect tab.texts(css(".box h2")) == ["Brooks Ghost", "Hoka Clifton"]
    expect best_boxes(tab).is_empty()
  })
}

test "a model that only another pair leads to keeps its size, and says why"
    with scenarios, test_tabs {
  play(() => {
    ann = ann_with_best_ghost()
    remove(signed_in("bo"), "Ghost")
    tab = ann.open_tab("/?shoe={model_id(ann, "Pegasus")}")
    expect panel(tab).sizes == "UK | 9 | US men's 10 · US women's 11"
    expect head_of_chain(tab) == ["UK 8½", "Hoka Clifton", "Yours"]
    expect tab.is_visible("No chain this short leads here from your best fit.")
  })
}
