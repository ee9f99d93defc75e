// The marks that say why a suggested size is in doubt.
import test_tabs { BrowserTab, css }
import server/scenarios { TestClient }
import ./club { list_models, runner }
import ./main { play }
import ./odd_runners { ann_and_zed }

// Returns Ann. The club contradicts her size in the Pegasus, and only Bo links her to the Boston.
fn ann_with_two_doubts() -> TestClient {
  ann = ann_and_zed()
  list_models(["Boston", "Cloud"])
  _ = runner("bo", [("Ghost", 18), ("Boston", 19)])
  ann
}

fn cards_with(tab: BrowserTab, shape: Str) -> List<Text> {
  tab.texts(css(".bib:has(.{shape}) .name"))
}

test "a size that the club contradicts has the triangle, and a lone runner's has a quieter mark"
    with scenarios, test_tabs {
  play(() => {
    tab = ann_with_two_doubts().open_tab("/")
    expect cards_with(tab, "triangle") == ["Pegasus"] and cards_with(tab, "disc") == ["Boston"]
    expect tab.is_visible("Acme Pegasus: try 7½, the club points to a bigger size")
    expect tab.is_visible("Acme Boston: try 9½, rests on one runner")
    expect tab.texts(css(".legend li:has(.triangle)")) == ["The club points to another size"]
    expect tab.texts(css(".legend li:has(.disc)")) == ["A size that rests on one runner"]
  })
}
