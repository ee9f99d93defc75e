pub fn node(id: Str, lean: Int?, group: Int = 0) -> Node {
  Node { id, standing: lean.map(it => Standing { group, lean: it }) }
}

pub fn link(from: Str, to: Str, difference: Int = 0, runners: Int = 1) -> Comparison {
  Comparison { from, to, difference, runners }
}

test "lanes run from small to large within each group, and unlinked models come last" {
  nodes: List<Node> = [node("a", none), node("b", -1), node("c", 3, group: 1), node("d", 2)]
  layout = arrange(nodes, [], 3)
  expect layout.places.keys().sorted_by(id => layout.places[id].y) == ["d", "b", "c", "a"]
  expect layout.lanes.map(lane => lane.starts_section) == [false, false, true, true]
}

test "two links that would cross are untangled" {
  nodes: List<Node> = [node("a", 1), node("b", 1), node("c", 0), node("d", 0)]
  places = arrange(nodes, [link("a", "d"), link("b", "c")], 4).places
  expect places["a"].x == places["d"].x and places["b"].x == places["c"].x
}

type Lean = Int where -1 <= it <= 1

test "every bib is inside its own lane, and covers no other" (
  leans: List<Lean?>,
  columns: ColumnCount,
) {
  nodes = List.filled_by(leans.size, i => node("{i}", leans[i]))
  comparisons = List.filled_by(leans.size / 2, i => link("{i}", "{2 * i + 1}"))
  layout = arrange(nodes, comparisons, columns)
  for placed in nodes {
    at = layout.places[placed.id]
    lane = layout.lanes.first_where(it => it.standing == placed.standing) else panic("no lane")
    expect bib_width / 2.0 <= at.x <= layout.width - bib_width / 2.0
    expect lane.top + bib_height / 2.0 <= at.y <= lane.top + lane.height - bib_height / 2.0
    expect layout.places.count(
      (_, it) => (it.x - at.x).abs() < bib_width and (it.y - at.y).abs() < bib_height
    ) == 1
  }
}
