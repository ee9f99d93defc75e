// How the page words what the server sends.
import ../../src/models { Category, Details }

pub fn title(model: Details) -> Text { "{model.brand} {model.name}" }

pub table category_label(category: Category) -> Str {
  :road   => "Road"
  :racing => "Racing"
  :trail  => "Trail"
  :track  => "Track"
}
