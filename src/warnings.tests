// The warnings that go with suggested sizes.
import random { Rng }
import test_tabs { BrowserTab, css }
import server/scenarios { TestClient, becomes_true }
import ../share/sizes { ShoeSize }
import ./fits
import ./helpers/clubs { ann_and_zed }
import ./helpers/screens { Panel, Shape, card_sizes, column, find, panel, warned_cards }
import ./helpers/shoes { list_models, mens, model_id, runner, uk, with_scale }
import ./main { play }

// Returns Ann. The club contradicts her size in the Pegasus, and only Bo links her to the Boston.
fn ann_with_two_warnings() -> TestClient {
  ann = ann_and_zed()
  list_models(["Boston", "Cloud"])
  _ = runner("bo", [("Ghost", 18), ("Boston", 19)])
  ann
}

test "a size that the club contradicts has the triangle, and a lone runner's has the disc"
    with scenarios, test_tabs {
  play(() => {
    tab = ann_with_two_warnings().open_tab("/")
    expect warned_cards(tab, :triangle) == ["Pegasus"] and warned_cards(tab, :disc) == ["Boston"]
    expect tab.is_visible("Acme Pegasus: try 7½, the club points to a bigger size")
    expect tab.is_visible("Acme Boston: try 9½, rests on one runner")
    expect tab.texts(css(".legend li:has(.triangle)")) == ["The club points to another size"]
    expect tab.texts(css(".legend li:has(.disc)")) == ["A size that rests on one runner"]
  })
}

fn warned_rows(tab: BrowserTab, shape: Shape) -> List<Text> {
  tab.texts(css("tbody tr:has(.{shape.name}) a"))
}

// The rows are the Boston, Clifton, Cloud, Ghost, Pegasus, Torin and Vomero.
test "Models warns of a size as its card does, and says why, on a phone too"
    with scenarios, test_tabs {
  play(() => {
    tab = ann_with_two_warnings().open_tab("/models")
    expect column(tab, :size) == [
      "Try 9½ rests on one runner",
      "Try 9½",
      "No suggestion",
      "You wear 9",
      "Try 7½ the club points to a bigger size",
      "Try 9",
      "Try 9½",
    ]

    expect warned_rows(tab, :triangle) == ["Acme Pegasus"]
    expect warned_rows(tab, :disc) == ["Acme Boston"]
    expect column(tab, :runs)[0] == "Typical fit"

    tab.resize(360, 800)
    notes = tab.bounding_boxes(css("tbody .size-warning"))
    expect notes.size == 2 and notes.all(box => box.width > 0.0 and box.x + box.width <= 360.0)
    expect not tab.overflows_horizontally(css("main"))
  })
}

test "warnings follow other members' reports, and stay in another scale" with scenarios, test_tabs {
  play(() => {
    ann = ann_with_two_warnings()
    (map, table) = (ann.open_tab("/"), ann.open_tab("/models"))
    _ = runner("cy", [("Ghost", 16), ("Boston", 17)])
    expect becomes_true(3s, () => column(table, :size)[0] == "Try 9½")
    expect becomes_true(3s, () => map.is_visible("Acme Boston: try 9½"))
    expect warned_rows(table, :disc).is_empty() and warned_cards(map, :disc).is_empty()

    ann.send(Server.fits.choose_scale(:us_women))
    expect becomes_true(
      3s,
      () => column(table, :size)[4] == "Try 9½ the club points to a bigger size",
    )
    expect warned_rows(table, :triangle) == ["Acme Pegasus"]
  })
}

test "Models is sorted and searched without regard to warnings" with scenarios, test_tabs {
  play(() => {
    tab = ann_with_two_warnings().open_tab("/models")
    tab.click(css("th button", text: "Your UK size"))
    expect tab.texts(css("tbody a")).map(title => title.replace("Acme ", ""))
      == ["Pegasus", "Ghost", "Torin", "Clifton", "Vomero", "Boston", "Cloud"]
    tab.type(css("input[type=search]"), "runner")
    expect becomes_true(3s, () => tab.count(css("tbody a")) == 0)
  })
}

// ## Sizes that are off the scale

fn link_by_lone_runners() {
  list_models(["Ghost", "Pegasus", "Clifton"])
  _ = runner("bo", [("Ghost", 18), ("Pegasus", 19)])
  _ = runner("cy", [("Pegasus", 20), ("Clifton", 18)])
}

test "a size that no scale has is warned of only in its panel, and a chain goes on past it"
    with scenarios, test_tabs {
  play(() => {
    link_by_lone_runners()
    tab = runner("gus", [("Ghost", 36)]).open_tab("/")
    expect card_sizes(tab) == ["18", "–", "17½"] and tab.is_visible("Acme Pegasus: no suggestion")
    expect warned_cards(tab) == ["Clifton"] and warned_cards(tab, :disc) == ["Clifton"]
    find(tab, "pegasus")
    expect panel(tab).caption == "This would be outside sizes 1 to 18"
    expect panel(tab).warning.starts_with("A link here rests on just one runner")
    find(tab, "clifton")
    expect panel(tab).size == "17½"
      and panel(tab).chain
        == ["UK 18", "Go up ½, from 1 runner", "UK –", "Go down 1, from 1 runner", "UK 17½"]
    tab.click("Models")
    expect column(tab, :size) == ["Try 17½ rests on one runner", "You wear 18", "No suggestion"]
  })
}

test "a size that only other scales have is given in those, with its warning"
    with scenarios, test_tabs {
  play(() => {
    link_by_lone_runners()
    tab = with_scale(runner("hal", [("Ghost", 32)]), :us_women).open_tab("/")
    expect card_sizes(tab)[1] == "–" and warned_cards(tab, :disc).has("Pegasus")
    expect tab.is_visible("Acme Pegasus: try UK 16½ · US men's 17½, rests on one runner")
    expect tab.is_visible("Acme Ghost: you wear 18")
    tab.click("Models")
    expect column(tab, :size)[2] == "Try – (UK 16½ · US men's 17½) rests on one runner"
    expect warned_rows(tab, :disc).has("Acme Pegasus")
  })
}

// ## Drawn clubs

const names: [Str] = ["Ghost", "Clifton", "Pegasus", "Vomero", "Torin", "Boston", "Cloud", "Ride"]

fn draw_fits(edit rng: Rng) -> List<(Str, ShoeSize)> {
  var worn = List<(Str, ShoeSize)>()
  for name in rng.sample(names, rng.between(2, 3)) {
    worn.push((name, ShoeSize(18 + rng.between(0, 2))))
  }

  worn
}

// The shapes that are drawn in one part of the page.
fn shapes_in(tab: BrowserTab, part: Str) -> Text {
  ["triangle", "disc"].filter(shape => tab.count(css("{part} .{shape}")) > 0).join(" and ")
}

// The shape and the words that go with the panel's warning. Where there's no size, there are none.
fn warning_due(tab: BrowserTab, name: Str) -> (Text, Text) {
  find(tab, name)
  Panel { caption, warning, .. } = panel(tab)
  if caption == "This would be outside sizes 1 to 18" { return ("", "") }
  if warning.contains("smaller") { return ("triangle", "the club points to a smaller size") }
  if warning.contains("bigger") { return ("triangle", "the club points to a bigger size") }
  if warning.contains("one runner") { ("disc", "rests on one runner") } else { ("", "") }
}

fn warning_on_map(tab: BrowserTab, name: Str) -> (Text, Text) {
  card = ".bib[aria-label*={name}]"
  (shapes_in(tab, card), Text(tab.name_of(css(card)).cut_text(", ").1 else ""))
}

fn warning_on_models(tab: BrowserTab, id: Str) -> (Text, Text) {
  row = "tbody tr:has(a[href$='={id}'])"
  (shapes_in(tab, row), tab.texts(css("{row} .size-warning")).join(""))
}

test "a size has the same kind of warning wherever it's shown" with scenarios, test_tabs {
  set_time_limit(120s)
  play(() => {
    // From US men's 18, some sizes are only made in other scales. From UK 18, some aren't in any.
    (seed, own_size) = each((1, uk(18)), (2, uk(18)), (3, mens(36)), (4, uk(36)), (5, uk(36)))
    var rng = random.new(seed)
    list_models(names)
    ann = runner("ann", [("Ghost", own_size.number)], scale: own_size.scale)
    tab = ann.open_tab("/")
    for batch in 0..3 {
      for number in 0..5 { _ = runner("runner{batch}{number}", draw_fits(edit rng)) }
      tab.reload()
      due = names.map(name => warning_due(tab, name))
      expect names.map(name => warning_on_map(tab, name)) == due
      tab.click("Models")
      expect names.map(name => warning_on_models(tab, model_id(ann, name))) == due
      tab.click("Find my size")
    }
  })
}
