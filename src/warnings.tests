// The marks that say why a suggested size is in doubt.
import random { Rng }
import test_tabs { BrowserTab, css }
import server/scenarios { TestClient }
import ../share/sizes { ShoeSize }
import ./club { list_models, model_id, runner }
import ./conversions { mens }
import ./fits { uk }
import ./main { play }
import ./network { find }
import ./odd_runners { ann_and_zed }

// Returns Ann. The club contradicts her size in the Pegasus, and only Bo links her to the Boston.
fn ann_with_two_doubts() -> TestClient {
  ann = ann_and_zed()
  list_models(["Boston", "Cloud"])
  _ = runner("bo", [("Ghost", 18), ("Boston", 19)])
  ann
}

fn cards_with(tab: BrowserTab, shape: Str) -> List<Text> {
  tab.texts(css(".bib:has(.{shape}) .name"))
}

test "a size that the club contradicts has the triangle, and a lone runner's has a quieter mark"
    with scenarios, test_tabs {
  play(() => {
    tab = ann_with_two_doubts().open_tab("/")
    expect cards_with(tab, "triangle") == ["Pegasus"] and cards_with(tab, "disc") == ["Boston"]
    expect tab.is_visible("Acme Pegasus: try 7½, the club points to a bigger size")
    expect tab.is_visible("Acme Boston: try 9½, rests on one runner")
    expect tab.texts(css(".legend li:has(.triangle)")) == ["The club points to another size"]
    expect tab.texts(css(".legend li:has(.disc)")) == ["A size that rests on one runner"]
  })
}

// ## Drawn clubs

const names: [Str] = ["Ghost", "Clifton", "Pegasus", "Vomero", "Torin", "Boston", "Cloud", "Ride"]

fn draw_fits(edit rng: Rng) -> List<(Str, ShoeSize)> {
  var worn = List<(Str, ShoeSize)>()
  for name in rng.sample(names, rng.between(2, 3)) {
    worn.push((name, ShoeSize(18 + rng.between(0, 2))))
  }

  worn
}

// The shapes that are drawn in one part of the page.
fn shapes_in(tab: BrowserTab, part: Str) -> Text {
  ["triangle", "disc"].filter(shape => tab.count(css("{part} .{shape}")) > 0).join(" and ")
}

// The mark and the words that go with the panel's warning. Where there's no size, there are none.
fn mark_due(tab: BrowserTab, name: Str) -> (Text, Text) {
  find(tab, name)
  if tab.is_visible("This would be outside sizes 1 to 18") { return ("", "") }
  warning = tab.texts(css(".advice .warning")).join("")
  if warning.contains("smaller") { return ("triangle", "the club points to a smaller size") }
  if warning.contains("bigger") { return ("triangle", "the club points to a bigger size") }
  if warning.contains("one runner") { ("disc", "rests on one runner") } else { ("", "") }
}

fn mark_on_map(tab: BrowserTab, name: Str) -> (Text, Text) {
  card = ".bib[aria-label*={name}]"
  (shapes_in(tab, card), Text(tab.name_of(css(card)).cut_text(", ").1 else ""))
}

test "a size has the same kind of warning wherever it's shown" with scenarios, test_tabs {
  set_time_limit(120s)
  play(() => {
    // From US men's 18, some sizes are only made in other scales. From UK 18, some aren't in any.
    (seed, own_size) = each((1, uk(18)), (2, uk(18)), (3, mens(36)), (4, uk(36)), (5, uk(36)))
    var rng = random.new(seed)
    list_models(names)
    ann = runner("ann", [])
    ann.send(Server.fits.choose_scale(own_size.scale))
    ann.send(Server.fits.report(model_id(ann, "Ghost"), own_size))
    tab = ann.open_tab("/")
    for batch in 0..3 {
      for number in 0..5 { _ = runner("runner{batch}{number}", draw_fits(edit rng)) }
      tab.reload()
      due = names.map(name => mark_due(tab, name))
      expect names.map(name => mark_on_map(tab, name)) == due
    }
  })
}
