// Sizes and the differences between them are counted in half sizes, so 19 is a size 9½.

pub const smallest = 2
pub const largest = 36

pub type ShoeSize = Int where smallest <= it <= largest, "Choose a size from 1 to 18."

// Writes a number of half sizes as a shoe box would, with no sign.
pub fn text(halves: Int) -> Text {
  whole = halves.abs() / 2
  if halves % 2 == 0 { "{whole}" } else if whole == 0 { "½" } else { "{whole}½" }
}

expect [0, 1, 2, 19, 20, -1, -3].map(text) == ["0", "½", "1", "9½", "10", "½", "1½"]

// ## Scales

pub type Scale = uk | us_men | us_women

pub table Scale.title(self) -> Str {
  :uk       => "UK"
  :us_men   => "US men's"
  :us_women => "US women's"
}

// ## Labels

pub const largest_offset = 6

pub type Offset = Int where 0 <= it <= largest_offset, "Choose from 0 to 3 sizes."

// How far a model's US men's and US women's sizes are above its UK size.
pub data Label { men: Offset = 2, women: Offset = 4 }

// A model's label is none until a moderator sets it.
pub fn or_assumed(label: Label?) -> Label { label else Label {} }
