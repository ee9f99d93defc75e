// Where each model goes on the map. Models that run alike share a lane, and the lanes that call for
// a bigger size are higher up. Lengths are in the drawing's units, which are about a pixel each.
import ../../src/network { Comparison, Standing }

// A model is drawn as a race bib.
pub const bib_width = 108.0
pub const bib_height = 72.0

pub const column_width = 136.0
const row_height = 136.0
const lane_label_height = 14.0
const heading_height = 44.0

pub data Point { x: F64, y: F64 }

pub fn Point.distance_to(self, other: Point) -> F64 { (@x - other.x).hypot(@y - other.y) }

// The lane with no standing is for models that have no link. One that `starts_section` has room for
// a heading above it.
pub data Lane { standing: Standing?, starts_section: Bool, top: F64, height: F64 }

// `places` has the middle of each model's bib, by its id.
pub data MapLayout {
  width: F64,
  height: F64 = 0.0,
  lanes: List<Lane> = [],
  places: Map<Text, Point> = Map(),
}

pub type ColumnCount = Int where 3 <= it <= 8

pub data Node { id: Text, standing: Standing? }

pub fn arrange(nodes: [Node], comparisons: [Comparison], columns: ColumnCount) -> MapLayout {
  var layout = MapLayout { width: F64(columns) * column_width }
  for _, in_lane in nodes.sorted_by(lane_order).group_by(lane_order) {
    layout.add_lane(in_lane, columns)
  }

  untangle(edit layout.places, nodes, comparisons)
  layout
}

fn lane_order(node: Node) -> (Int, Int) {
  standing = node.standing else return (Int.max_value(), 0)
  (standing.group, -standing.lean)
}

// A crowded lane is split into rows of nearly equal length.
fn MapLayout.add_lane(edit self, in_lane: [Node], columns: ColumnCount) {
  standing = in_lane[0].standing
  starts_section = @lanes.last() is some(above) and above.standing?.group != standing?.group
  top = @height + if starts_section { heading_height } else { 0.0 }
  rows = in_lane.size.ceil_div(columns)
  for row in 0..rows {
    in_row = in_lane[row * in_lane.size / rows..(row + 1) * in_lane.size / rows]
    y = top + lane_label_height + (F64(row) + 0.5) * row_height
    for i, node in in_row {
      @places[node.id] = Point { x: (F64(i) + 0.5) * @width / F64(in_row.size), y }
    }
  }

  height = lane_label_height + F64(rows) * row_height
  @lanes.push(Lane { standing, starts_section, top, height })
  @height = top + height
}

const untangling_rounds = 3

// Trying only nearby swaps keeps a lane of hundreds quick.
const swap_reach = 12

// Swaps models within each lane wherever that shortens their links.
fn untangle(edit places: Map<Text, Point>, nodes: [Node], comparisons: [Comparison]) {
  neighbors = neighbors_by_id(comparisons)
  lanes = nodes.filter(node => neighbors.has(node.id)).group_by(lane_order)
  for _ in 0..untangling_rounds {
    for _, in_lane in lanes {
      for i, node in in_lane {
        for other in in_lane[max(0, i - swap_reach)..i] {
          swap_if_shorter(edit places, node.id, other.id, neighbors)
        }
      }
    }
  }
}

fn neighbors_by_id(comparisons: [Comparison]) -> Map<Text, List<Text>> {
  var neighbors = Map<Text, List<Text>>()
  for link in comparisons {
    neighbors.get_or_insert(link.from, []).push(link.to)
    neighbors.get_or_insert(link.to, []).push(link.from)
  }

  neighbors
}

fn swap_if_shorter(
  edit places: Map<Text, Point>,
  a: Str,
  b: Str,
  neighbors: Map<Text, List<Text>>,
) {
  if saving(places, a, b, neighbors[a]) + saving(places, b, a, neighbors[b]) > 1.0 {
    (at_a, at_b) = (copy places[a], copy places[b])
    places[a] = at_b
    places[b] = at_a
  }
}

// How much shorter a model's links would be if it took another's place.
fn saving(places: Map<Text, Point>, mover: Str, other: Str, neighbors: [Text]) -> F64 {
  (here, there) = (places[mover], places[other])
  var total = 0.0
  for id in neighbors {
    if id != other {
      total += places[id].distance_to(here) - places[id].distance_to(there)
    }
  }

  total
}
