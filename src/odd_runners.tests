// What a member reads about how models run, mostly where one runner is at odds with the rest.
import test_tabs { BrowserTab }
import server/scenarios
import ../share/sizes { ShoeSize }
import ./helpers/clubs { ann_and_zed }
import ./helpers/screens { Panel, card_sizes, column, find, lanes, panel }
import ./helpers/shoes { list_models, report, runner, runners, uk }
import ./main { play }

// Each model on Models that isn't a typical fit, as in "Pegasus: Runs ½ small".
fn atypical(tab: BrowserTab) -> List<Text> {
  tab.click("Models")
  (titles, runs) = (column(tab, :model), column(tab, :runs))
  tab.click("Find my size")
  rows = List.filled_by(titles.size, i => "{titles[i].replace("Acme ", "")}: {runs[i]}")
  rows.filter(row => not row.ends_with(": Typical fit"))
}

test "one fit from a runner with ten pairs doesn't outweigh eight runners"
    with scenarios, test_tabs {
  set_time_limit(120s)
  play(() => {
    ten_pairs: List<Str> = ["Ghost", "1", "2", "3", "4", "5", "6", "7", "8", "9"]
    list_models(ten_pairs + ["Pegasus"])
    runners("up", 8, [("Ghost", 18), ("Pegasus", 19)])
    all_in_nine = ten_pairs.map(name => (name, ShoeSize(18)))
    runners("same", 2, all_in_nine)
    (zed, tab) = (runner("zed", all_in_nine), runner("ann", [("Ghost", 18)]).open_tab("/"))
    for has_reported in [false, true] {
      if has_reported { report(zed, "Pegasus", uk(16)) }
      expect atypical(tab) == ["Pegasus: Runs ½ small"]
      expect lanes(tab) == ["Runs ½ small", "Typical fit"]
      find(tab, "pegasus")
      expect panel(tab) is Panel { runs: "Runs ½ small", size: "9½", warning: "", .. }
    }
  })
}

test "one runner's third pair doesn't flip two models" with scenarios, test_tabs {
  set_time_limit(120s)
  play(() => {
    list_models(["Ghost", "Clifton", "Pegasus", "Vomero", "Boston"])
    runners("clifton", 10, [("Ghost", 18), ("Clifton", 18)])
    runners("boston", 10, [("Ghost", 18), ("Boston", 18)])
    runners("pegasus", 8, [("Clifton", 18), ("Pegasus", 19)])
    runners("vomero", 8, [("Pegasus", 19), ("Vomero", 19)])
    (zed, tab) = (runner("zed"), runner("ann", [("Clifton", 18)]).open_tab("/"))
    for (name, size) in [("Ghost", 20), ("Pegasus", 17), ("Vomero", 17)] {
      report(zed, name, uk(ShoeSize(size)))
      expect atypical(tab) == ["Pegasus: Runs ½ small", "Vomero: Runs ½ small"]
      expect lanes(tab) == ["Runs ½ small", "Typical fit"]
      find(tab, "pegasus")
      expect panel(tab) is Panel { runs: "Runs ½ small", size: "9½", warning: "", .. }
      find(tab, "vomero")
      expect panel(tab) is Panel { runs: "Runs ½ small", size: "9½", warning: "", .. }
    }
  })
}

test "a report on the Torin moves nothing on the other side of the Ghost"
    with scenarios, test_tabs {
  play(() => {
    tab = ann_and_zed().open_tab("/")
    for has_reported in [false, true] {
      if has_reported { _ = runner("last", [("Ghost", 18), ("Torin", each(19, 18))]) }
      expect atypical(tab) == ["Ghost: Runs ½ large", "Torin: Runs ½ large"]
      expect lanes(tab) == ["Typical fit", "Runs ½ large"]
      find(tab, "clifton")
      expect panel(tab) is Panel { runs: "Typical fit", size: "9½", warning: "", .. }
      find(tab, "vomero")
      expect panel(tab) is Panel { runs: "Typical fit", size: "9½", warning: "", .. }
    }
  })
}

test "three lone runners' links together outweigh a fourth's" with scenarios, test_tabs {
  play(() => {
    list_models(["Ghost", "Pegasus", "Clifton", "Vomero", "Boston"])
    for name in ["Clifton", "Vomero", "Boston"] {
      runners(name.lower_ascii(), 3, [("Ghost", 18), (name, 18)])
      _ = runner("lone{name.lower_ascii()}", [("Pegasus", 19), (name, 18)])
    }

    _ = runner("zed", [("Ghost", 18), ("Pegasus", 16)])
    tab = runner("ann", [("Ghost", 18)]).open_tab("/")
    expect atypical(tab) == ["Pegasus: Runs ½ small"]
    find(tab, "pegasus")
    expect panel(tab) is Panel { runs: "Runs ½ small", size: "8", .. }
    expect panel(tab).warning
      == "The club's other comparisons point to a bigger size, so try the shoe on if you can."
  })
}

test "where the middle of the map is a tie, the most worn model's side is the typical one"
    with scenarios, test_tabs {
  play(() => {
    list_models(["Ghost", "Clifton", "Pegasus", "Vomero"])
    runners("clifton", 3, [("Ghost", 18), ("Clifton", 18)])
    _ = runner("bo", [("Ghost", 18), ("Pegasus", 19)])
    _ = runner("cy", [("Pegasus", 19), ("Vomero", 19)])
    tab = runner("ann", [("Ghost", 18)]).open_tab("/")
    expect atypical(tab) == ["Pegasus: Runs ½ small", "Vomero: Runs ½ small"]
    expect card_sizes(tab) == ["9", "9", "9½", "9½"]

    runners("vomero", 3, [("Pegasus", 19), ("Vomero", 19)])
    expect atypical(tab) == ["Clifton: Runs ½ large", "Ghost: Runs ½ large"]
    expect card_sizes(tab) == ["9", "9", "9½", "9½"]
  })
}
