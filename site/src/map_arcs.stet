// The curves that stand for links on the map.
import ../../src/network { Comparison }
import ./map_layout { Lane, MapLayout, Point, bib_height, bib_width }

// A quadratic Bézier curve.
pub data Curve { start: Point, control: Point, end: Point }

// `along` runs from 0 at the start to 1 at the end.
pub fn Curve.at(self, along: F64) -> Point {
  between(between(@start, @control, along), between(@control, @end, along), along)
}

pub fn Curve.degrees_at(self, along: F64) -> F64 {
  (behind, ahead) = (between(@start, @control, along), between(@control, @end, along))
  (ahead.y - behind.y).atan2(ahead.x - behind.x).to_degrees()
}

// The part of a link's curve that runs from the edge of one of its bibs to the edge of the other.
pub fn Curve.edge_to_edge(self) -> Curve {
  (first, last) = (@edge_of_bib(0.0), @edge_of_bib(1.0))
  control = between(between(@start, @control, first), between(@control, @end, first), last)
  Curve { start: @at(first), control, end: @at(last) }
}

// How far along the curve it crosses the edge of the bib at one end. Its middle is clear of both.
fn Curve.edge_of_bib(self, end: F64) -> F64 {
  var inside = end, outside = 0.5
  for _ in 0..16 {
    along = (inside + outside) / 2.0
    if is_near(@at(along), @at(end), margin: 0.0) { inside = along } else { outside = along }
  }

  outside
}

fn between(a: Point, b: Point, share: F64) -> Point {
  Point { x: a.x + (b.x - a.x) * share, y: a.y + (b.y - a.y) * share }
}

// `label_at` is how far along the curve there's room for its label, if there is any.
pub data Arc { link: Comparison, curve: Curve, label_at: F64? }

const label_radius = 14.0
const label_stops = [0.5, 0.42, 0.58, 0.34, 0.66, 0.26, 0.74, 0.18, 0.82]
const bends = [0.0, 50.0, -50.0, 100.0, -100.0, 150.0, -150.0]

// Earlier links get the first choice of where their labels go.
pub fn trace_links(links: [Comparison], layout: MapLayout) -> List<Arc> {
  var arcs = List<Arc>(), labels = List<Point>()
  for link in links {
    curve = curve_for(link, layout)
    label_at = label_stops.first_where(along => has_room(curve.at(along), layout, labels))
    if label_at is some(along) { labels.push(curve.at(along)) }
    arcs.push(Arc { link, curve, label_at })
  }

  arcs
}

// The straightest curve that passes behind the fewest other bibs. It's the same in both directions.
fn curve_for(link: Comparison, layout: MapLayout) -> Curve {
  (start, end) = (layout.places[link.from], layout.places[link.to])
  (middle, length) = (between(start, end, 0.5), start.distance_to(end))
  side = if link.from < link.to { 1.0 } else { -1.0 }
  candidates = bends.map(bend => {
    share = side * bend / length
    control = Point {
      x: middle.x + (start.y - end.y) * share,
      y: middle.y + (end.x - start.x) * share,
    }

    Curve { start, control, end }
  })

  others = layout.places.values().filter(place => place != start and place != end)
  candidates.min_by(curve => obstacles(curve, others, layout)) else panic("there are bends to try")
}

fn obstacles(curve: Curve, bibs: [Point], layout: MapLayout) -> Int {
  label_stops.map(along => curve.at(along)).count(point => {
    is_outside(point, layout) or bibs.any(bib => is_near(point, bib, margin: 6.0))
  })
}

fn has_room(point: Point, layout: MapLayout, labels: [Point]) -> Bool {
  not layout.places.any((_, bib) => is_near(point, bib, margin: label_radius))
    and not layout.lanes.any(lane => covers_title(point, lane))
    and labels.all(label => label.distance_to(point) >= 2.0 * label_radius)
}

fn covers_title(label: Point, lane: Lane) -> Bool {
  label.x < 135.0 and lane.top - 4.0 < label.y < lane.top + 34.0
}

fn is_near(point: Point, bib: Point, margin: F64) -> Bool {
  (point.y - bib.y).abs() < bib_height / 2.0 + margin
    and (point.x - bib.x).abs() < bib_width / 2.0 + margin
}

fn is_outside(point: Point, layout: MapLayout) -> Bool {
  not (label_radius <= point.x <= layout.width - label_radius
    and label_radius <= point.y <= layout.height - label_radius)
}

pub const readable_link_count = 20
const links_per_model = 2

// Returns the best supported links first. If there are too many to read, it keeps each model's best
// few, and the rest show when that model is pointed at.
pub fn worth_drawing(links: [Comparison]) -> List<Comparison> {
  best_first = links.sorted_by(link => -link.runners)
  if links.size <= readable_link_count { return best_first }
  var kept = List<Comparison>(), counts = Map<Text, Int>()
  for link in best_first {
    if min(counts.get(link.from) else 0, counts.get(link.to) else 0) >= links_per_model { continue }
    counts.get_or_insert(link.from, 0) += 1
    counts.get_or_insert(link.to, 0) += 1
    kept.push(link)
  }

  kept
}

pub fn reversed(link: Comparison) -> Comparison {
  Comparison { from: link.to, to: link.from, difference: -link.difference, runners: link.runners }
}

// One model's links, each turned to lead away from it.
pub fn leading_from(id: Str, links: [Comparison]) -> List<Comparison> {
  own = links.filter(link => link.from == id) + links.filter(link => link.to == id).map(reversed)
  own.sorted_by(link => -link.runners)
}
