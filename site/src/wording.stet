// How the page words what the server sends.
import ../../share/sizes { Label, Offset, Scale, ShoeSize }
import ../../src/models { Category, Details }
import ../../src/network { Standing }

pub fn title(model: Details) -> Text { "{model.brand} {model.name}" }

pub table category_label(category: Category) -> Str {
  :road   => "Road"
  :racing => "Racing"
  :trail  => "Trail"
  :track  => "Track"
}

pub fn offset(halves: Offset) -> Text { "+{sizes.text(halves)}" }

pub fn label(set: Label?) -> Text {
  offsets = sizes.or_assumed(set)
  "US men's {offset(offsets.men)}, women's {offset(offsets.women)}"
}

pub fn runners(count: Int) -> Text { count.with_noun("runner", "runners") }

// A size that's off the scale is none.
pub fn size(halves: ShoeSize?) -> Text { halves.map(it => sizes.text(it)) else "–" }

pub fn named_size(halves: ShoeSize?, scale: Scale?) -> Text {
  if scale is some(known) { "{known.title()} {size(halves)}" } else { size(halves) }
}

pub fn signed(difference: Int) -> Text {
  sign = if difference > 0 { "+" } else if difference < 0 { "−" } else { "±" }
  "{sign}{sizes.text(difference)}"
}

pub fn instruction(difference: Int) -> Text {
  if difference == 0 { return "Same size" }
  "Go {if difference > 0 { "up" } else { "down" }} {sizes.text(difference)}"
}

// People take a bigger size in a shoe that runs small.
pub fn lean(halves: Int) -> Text {
  if halves == 0 { return "Typical fit" }
  "Runs {sizes.text(halves)} {if halves > 0 { "small" } else { "large" }}"
}

pub fn standing(place: Standing) -> Text {
  if place.group == 0 { lean(place.lean) } else { "{lean(place.lean)} for its group" }
}
