// Uses the page's screens, and reads back what they show.
import test_tabs { BrowserTab, css }

// ## Find my size

// Searches for a model, and opens its panel.
pub fn find(tab: BrowserTab, words: Str) {
  tab.type("Find a shoe", words)
  tab.press("enter")
}

// A part that isn't shown is empty.
pub data Panel {
  facts: Text,  // as in "Road · 4 runners · Typical fit"
  runs: Text,   // the last of those, if the model has a link
  size: Text,   // the large one
  caption: Text,
  sizes: Text,  // in each scale, as in "UK | 9 | US men's 10 · US women's 11"
  chain: List<Text>,
  warning: Text,
}

pub fn panel(tab: BrowserTab) -> Panel {
  facts = text_of(tab, ".facts")
  Panel {
    facts,
    runs: facts.split_text(" · ").list().get(2) else "",
    size: text_of(tab, ".answer strong"),
    caption: text_of(tab, ".answer .caption"),
    sizes: text_of(tab, ".answer > :not(.caption)"),
    chain: tab.texts(css(".conversion, .stop b, .comparison > *")),
    warning: text_of(tab, ".advice .warning"),
  }
}

fn text_of(tab: BrowserTab, selector: Str) -> Text { tab.texts(css(selector)).join(" | ") }

// The size on each card, in the order in which the models were listed.
pub fn card_sizes(tab: BrowserTab) -> List<Text> { tab.texts(css(".bib .size")) }

pub type Shape = triangle | disc

// The models whose cards have a warning of this shape, or of any.
pub fn warned_cards(tab: BrowserTab, shape: Shape? = none) -> List<Text> {
  tab.texts(css(".bib:has(.{shape?.name else "warning-shape"}) .name"))
}

// How the models in each of the map's lanes run, from the top.
pub fn lanes(tab: BrowserTab) -> List<Text> { tab.texts(css(".lane-label")) }

// ## Models

pub table Column | heading_starts: Str {
  model          | "Model"
  runs           | "How it runs"
  size           | "Your "
  label          | "Label"
}

pub fn column(tab: BrowserTab, which: Column) -> List<Text> {
  headings = tab.texts(css("thead th"))
  at = headings.find_where(it => it.starts_with(which.heading_starts)) else panic("no such column")
  tab.texts(css("tbody td:nth-child({at + 1})"))
}

// What a model with no label has in that column, and in its panel.
pub const assumed = "US men's +1, women's +2 assumed"

// ## My shoes

pub fn add_pair(tab: BrowserTab, search: Str, size: Str) {
  tab.type("Add a pair", search)
  tab.press("enter")
  tab.click(size)
  tab.click("Add to my shoes")
}

// The pairs that say "Best fit".
pub fn best_boxes(tab: BrowserTab) -> List<Text> {
  expect tab.texts(css(".box .badge")).all(words => words == "Best fit")
  tab.texts(css(".box:has(.badge) h2"))
}
