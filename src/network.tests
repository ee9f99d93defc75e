import calls { Edit, Seen }
import test_tabs { BrowserTab, css }
import server/scenarios { anonymous, becomes_true, wait }
import ./helpers/accounts { id_of, signed_in }
import ./helpers/clubs { small_club }
import ./helpers/screens { Panel, card_sizes, find, lanes, panel, warned_cards }
import ./helpers/shoes { advice_for, list_model, list_models, model_id, report, runner, uk }
import ./main { play }
import ./people

test "a member gets a size and a chain for every connected model, and for no other" with scenarios {
  play(() => {
    ann = small_club()
    expect advice_for(ann, "Ghost") == "owned in UK 9"
    expect advice_for(ann, "Pegasus") == "Ghost 9 > Pegasus 9½"
    expect advice_for(ann, "Clifton") == "Ghost 9 > Pegasus 9½ > Clifton 8½"
    expect advice_for(signed_in("ed"), "Ghost") == "Pegasus 11 > Ghost 10½"
    expect advice_for(ann, "Torin") == "unconnected" and advice_for(ann, "Cloud") == "unconnected"
    expect advice_for(signed_in("admin"), "Ghost") == "unconnected"
    expect anonymous().send(Server.network.overview()) fails e and e.kind is :signed_out
  })
}

test "a new fit can shorten a chain, and removing it takes that link away" with scenarios {
  play(() => {
    (ann, flo) = (small_club(), signed_in("flo"))
    report(flo, "Clifton", uk(12))
    expect advice_for(ann, "Phantom") == "Ghost 9 > Pegasus 9½ > Clifton 8½ > Phantom 9½"
    report(flo, "Ghost", uk(11))
    expect advice_for(ann, "Phantom") == "Ghost 9 > Phantom 10½"
    for fit in flo.send(Server.fits.mine()) { flo.send(Server.fits.remove(Seen.of(fit))) }
    expect advice_for(ann, "Phantom") == "unconnected"
  })
}

test "a member counts once, however often they change or report a fit" with scenarios {
  play(() => {
    (ann, bo) = (small_club(), signed_in("bo"))
    (ghost, pegasus) = (model_id(bo, "Ghost"), model_id(bo, "Pegasus"))
    _ = bo.send(Server.fits.change(pegasus, Edit.of(uk(21), uk(28))))
    _ = bo.send(Server.fits.change(pegasus, Edit.of(uk(28), uk(22))))
    expect bo.send(Server.fits.report(pegasus, uk(30))) fails _
    expect ann.send(Server.network.overview()).comparisons.filter(it => it.from == ghost)
      == [Comparison { from: ghost, to: pegasus, difference: 2, runners: 3 }]
  })
}

// ## Through the page

test "a member picks a shoe, and reads their size and each step to it" with scenarios, test_tabs {
  play(() => {
    tab = small_club().open_tab("/")
    expect tab.is_visible("From your 1 pair, the club can size you in 3 more models.")
    find(tab, "clifton")
    expect panel(tab) is Panel { size: "8½", caption: "Your suggested size", .. }
    expect panel(tab).facts == "Road · 1 runner · Runs 1 large"
    expect tab.texts(css(".stop span")) == ["Brooks Ghost", "Nike Pegasus", "Hoka Clifton"]
    expect tab.texts(css(".stop b")) == ["UK 9", "UK 9½", "UK 8½"]
    expect tab.texts(css(".comparison > *")) == [
      "Go up ½, from 3 runners",
      "The median of +½ (2 runners), +2 (1 runner)",
      "Go down 1, from 1 runner",
    ]
    expect tab.has_text(css(".advice"), "just one runner")

    find(tab, "pegasus")
    tab.reload()
    expect panel(tab).facts == "Road · 4 runners · Typical fit"
    expect panel(tab).size == "9½" and not tab.has_text(css(".advice"), "just one runner")
  })
}

test "a shoe with no suggestion says why" with scenarios, test_tabs {
  play(() => {
    tab = small_club().open_tab("/?shoe=gone")
    expect tab.is_visible("That model is no longer listed.")
    find(tab, "torin")
    expect panel(tab) is Panel { size: "?", caption: "No suggestion yet", .. }
      and tab.has_text(css(".excuse"), "No chain")
    find(tab, "cloud")
    expect tab.has_text(css(".excuse"), "nothing to compare")

    newcomer = signed_in("admin").open_tab("/")
    expect newcomer.is_visible("Add my first pair")
    find(newcomer, "ghost")
    expect newcomer.has_text(css(".excuse"), "Add a pair")

    giant = runner("gus", [("Ghost", 36)]).open_tab("/")
    expect giant.is_visible("From your 1 pair, the club can size you in 1 more model.")
    find(giant, "pegasus")
    expect panel(giant) is Panel { size: "–", caption: "This would be outside sizes 1 to 18", .. }
  })
}

test "a member's own report replaces the suggestion" with scenarios, test_tabs {
  play(() => {
    tab = small_club().open_tab("/")
    find(tab, "clifton")
    tab.click("I've worn this one")
    tab.click("11")
    tab.click("Add to my shoes")
    expect panel(tab) is Panel { size: "11", caption: "The size that you reported", .. }
    tab.click("Change my size")
    tab.click("7½")
    tab.click("Save")
    expect panel(tab).size == "7½"
  })
}

test "an open suggestion follows other members' reports" with scenarios, test_tabs {
  play(() => {
    tab = small_club().open_tab("/")
    find(tab, "cloud")
    _ = runner("gus", [("Ghost", 24), ("Cloud", 26)])
    expect becomes_true(
      3s,
      () => panel(tab) is Panel { size: "10", caption: "Your suggested size", .. },
    )
  })
}

test "a disabled member's fits stop counting until they're enabled" with scenarios, test_tabs {
  play(() => {
    (tab, admin) = (small_club().open_tab("/"), signed_in("admin"))
    find(tab, "clifton")
    _ = runner("mal", [("Ghost", 10), ("Clifton", 20)])
    for (is_disabled, size) in [(true, "8½"), (false, "14"), (true, "8½")] {
      admin.send(Server.people.set_disabled(id_of(admin, "mal"), is_disabled))
      wait(3s)
      expect panel(tab).size == size
    }
  })
}

test "a model's links are listed as steps toward it" with scenarios, test_tabs {
  play(() => {
    tab = small_club().open_tab("/")
    find(tab, "pegasus")
    tab.click("Compared with 3 models")
    expect tab.texts(css(".link-list span"))
      == ["From your Brooks Ghost", "From the Hoka Clifton", "From the Adidas Boston"]
    expect tab.texts(css(".link-list small"))
      == ["Go up ½, from 3 runners", "Go up 1, from 1 runner", "Go down ½, from 1 runner"]
  })
}

test "the shortest chain is followed, with a warning, though the rest disagree"
    with scenarios, test_tabs {
  play(() => {
    ann = small_club()
    _ = runner("gus", [("Pegasus", 20), ("Clifton", 18)])
    (odd_size, suggested, hint) = each((22, "10", "a smaller size"), (16, "7", "a bigger size"))
    _ = runner("hal", [("Ghost", 20), ("Clifton", odd_size)])
    tab = ann.open_tab("/")
    find(tab, "clifton")
    expect panel(tab).size == suggested and tab.has_text(css(".advice"), hint)

    // Hal's bigger size also moves the Ghost, so the Pegasus has a warning despite its three
    // runners.
    is_moved = odd_size == 22
    expect warned_cards(tab).join(" ")
      == if is_moved { "Pegasus Clifton Boston" } else { "Clifton Boston" }
    find(tab, "pegasus")
    expect tab.has_text(css(".advice"), "a bigger size") == is_moved
  })
}

// ## The map

// The sizes on the bibs are in this order: Ghost, Pegasus, Clifton, Boston, Torin, Phantom, Cloud.
test "the map shows each model with the member's size, and each link with its difference"
    with scenarios, test_tabs {
  play(() => {
    tab = small_club().open_tab("/")
    expect card_sizes(tab) == ["9", "9½", "8½", "10", "?", "?", "?"]
    expect tab.texts(css(".bib.owned .name")) == ["Ghost"]
    expect warned_cards(tab) == ["Clifton", "Boston"]
    expect tab.texts(css(".legend li:has(.warning-shape)"))
      == ["The club points to another size", "A size that rests on one runner"]
    expect tab.count(css(".resting .line")) == 5
    expect tab.texts(css(".difference text")) == ["+½", "+1", "+½", "+1½", "+1"]
  })
}

test "each model is drawn in the lane that says how it runs" with scenarios, test_tabs {
  play(() => {
    tab = small_club().open_tab("/")
    expect lanes(tab) == [
      "Runs ½ small", "Typical fit", "Runs ½ large", "Runs 1 large", "Runs ½ small", "Runs ½ large",
      "Not compared yet",
    ]

    names = tab.texts(css(".bib .name"))
    heights = Map.of(names, name => (name, height_of(tab, name)))
    expect names.sorted_by(name => heights[name])
      == ["Boston", "Pegasus", "Ghost", "Clifton", "Phantom", "Torin", "Cloud"]

    // Every label reads upward, toward the model that takes the bigger size.
    expect tab.count(css(`.difference path[transform^="rotate(-"]`)) == 5
  })
}

test "a separate group and the unlinked models each have a heading" with scenarios, test_tabs {
  play(() => {
    list_models(["Ghost", "Pegasus", "Clifton", "Torin", "Phantom", "Cloud"])
    _ = runner("bo", [("Ghost", 18), ("Pegasus", 18), ("Clifton", 18)])
    _ = runner("cy", [("Torin", 12), ("Phantom", 14)])
    tab = runner("ann", [("Ghost", 18)]).open_tab("/")
    expect tab.texts(css(".heading, .lane-label")) == [
      "Typical fit",
      "A separate group, linked only to each other",
      "Runs ½ small",
      "Runs ½ large",
      "Worn one of these? Your fit could link it up",
      "Not compared yet",
    ]

    find(tab, "torin")
    expect panel(tab).facts == "Road · 1 runner · Runs ½ large for its group"
    expect panel(tab).caption == "No suggestion yet"
  })
}

// Where a model's bib is, as "x y".
fn place_of(tab: BrowserTab, name: Str) -> Text {
  transform = tab.attribute(css("g:has(> .bib[aria-label*={name}])"), "transform") else ""
  transform.replace("translate(", "").replace(")", "")
}

fn height_of(tab: BrowserTab, name: Str) -> Int {
  place = place_of(tab, name)
  place.cut(' ').1?.to_int() else panic("it isn't placed")
}

test "each line joins its two models, and is thicker with more runners" with scenarios, test_tabs {
  play(() => {
    tab = small_club().open_tab("/")
    for (from, to, width) in [
      ("Ghost", "Pegasus", "3.5"),
      ("Clifton", "Pegasus", "1.5"),
      ("Pegasus", "Boston", "1.5"),
      ("Clifton", "Boston", "1.5"),
      ("Torin", "Phantom", "1.5"),
    ] {
      line = css(".line[d^='M {place_of(tab, from)} '][d$=' {place_of(tab, to)}']")
      expect tab.attribute(line, "stroke-width") == width
    }
  })
}

test "picking a model on the map lights its chain, and pointing at one lights its links"
    with scenarios, test_tabs {
  play(() => {
    tab = small_club().open_tab("/")
    tab.click("Hoka Clifton: try 8½, rests on one runner")
    expect panel(tab).size == "8½"
    expect tab.texts(css(".bib:not(.faded) .name")) == ["Ghost", "Pegasus", "Clifton"]
    expect tab.texts(css(".difference text")) == ["+½", "−1"] and tab.count(css(".lit .line")) == 2
    expect tab.texts(css(".bib.on-chain .name")) == ["Ghost", "Pegasus", "Clifton"]

    // Each link has a dot at each end, and no bib is drawn over it.
    expect tab.count(css(".chain-link circle")) == 4 and tab.count(css(".lit ~ g .bib")) == 0

    tab.hover("Adidas Boston: try 10, rests on one runner")
    expect tab.texts(css(".bib:not(.faded) .name")) == ["Pegasus", "Clifton", "Boston"]
    expect tab.texts(css(".difference text")) == ["−½", "−1½"]
    expect tab.count(css(".on-chain, .chain-link")) == 0 and tab.count(css(".lit .line")) == 2

    tab.click("Close")
    expect tab.count(css(".faded")) == 0 and panel(tab) is Panel { size: "", caption: "", .. }
  })
}

test "a new club's map is empty until a model is listed" with scenarios, test_tabs {
  play(() => {
    admin = signed_in("admin")
    tab = admin.open_tab("/")
    expect tab.is_visible("The club's map will grow here")
    _ = list_model(admin, "Brooks Ghost")
    expect becomes_true(3s, () => card_sizes(tab) == ["?"])
  })
}

test "past 20 links, the map draws each model's best two, and labels no lone runner's"
    with scenarios, test_tabs {
  play(() => {
    admin = signed_in("admin")
    for version in 0..9 { _ = list_model(admin, "Brand {version}") }
    for (name, versions) in [("bo", "0 1 2 3 4 5"), ("cy", "5 6 7"), ("di", "7 8"), ("ed", "6 8")] {
      _ = runner(name, versions.words().list().map(version => (version, ShoeSize(18))))
    }

    tab = runner("ann", [("0", 18), ("1", 18)]).open_tab("/")
    expect tab.count(css(".resting .line")) == 20 and tab.count(css(".difference")) > 1
    _ = runner("flo", [("5", 18), ("8", 18)])
    expect becomes_true(3s, () => tab.count(css(".resting .line")) == 14)
    expect tab.count(css(".difference")) == 1 and tab.has_text(css(".legend"), "strongest links")
  })
}
