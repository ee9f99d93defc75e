import ./map_layout { link, node }

test "a link is straight, unless it has to bend around a bib" {
  layout = map_layout.arrange([node("a", 1), node("b", 0), node("c", -1)], [], 3)
  arcs = trace_links([link("a", "b"), link("a", "c"), link("c", "a")], layout)
  b = layout.places["b"]
  expect arcs[0].curve.control.x == b.x and arcs[0].curve.degrees_at(0.5) == 90.0
  expect (arcs[1].curve.at(0.5).x - b.x).abs() > bib_width / 2.0
  expect arcs[1].curve.control == arcs[2].curve.control
  expect arcs[1].label_at == 0.5 and arcs[2].label_at != 0.5
}

test "there's room for a label between neighbors in a full row" {
  layout = map_layout.arrange([node("a", 0), node("b", 0), node("c", 0)], [], 3)
  expect trace_links([link("a", "b")], layout)[0].label_at == 0.5
}

test "a chain's line follows its link from the edge of one bib to the edge of the other" {
  layout = map_layout.arrange(List.filled_by(17, i => node("{i}", i % 3)), [], each(3, 6))
  for from in layout.places.keys() {
    links = layout.places.keys().filter(to => to != from).map(to => link(from, to))
    for arc in trace_links(links, layout) {
      line = arc.curve.edge_to_edge()
      for (dot, bib) in [
        (line.start, layout.places[from]),
        (line.end, layout.places[arc.link.to]),
      ] {
        gap = max((dot.x - bib.x).abs() - bib_width / 2.0, (dot.y - bib.y).abs() - bib_height / 2.0)
        expect gap.abs() < 0.1
      }

      whole = List.filled_by(500, step => arc.curve.at(F64(step) / 500.0))
      expect whole.any(point => point.distance_to(line.at(0.5)) < 1.5)
    }
  }
}

test "a crowded map keeps each model's best links, and a small one keeps all" {
  var links = List<Comparison>()
  for a in 0..20 {
    for b in 0..a { links.push(link("{a}", "{b}", runners: a + b)) }
  }

  kept = worth_drawing(links)
  expect kept.size <= 40 and worth_drawing(links[..20]).size == 20
  expect worth_drawing(links[..21]).size == 11
  for id in 0..20 {
    expect leading_from("{id}", kept)[..2] == leading_from("{id}", links)[..2]
  }
}

test "a link that's read from its other end has the opposite difference" {
  links = [link("a", "b", difference: 1), link("b", "c", difference: 2), link("a", "c")]
  expect leading_from("b", links) == [link("b", "c", difference: 2), link("b", "a", difference: -1)]
}

test "a map of 300 models that are all linked to each other can still be drawn" {
  set_time_limit(120s)
  nodes = List.filled_by(300, i => node("{i}", i % 5))
  var links = List<Comparison>()
  for a in 0..300 {
    for b in 0..a { links.push(link("{a}", "{b}", runners: 1 + a * b % 7)) }
  }

  drawn = worth_drawing(links)
  layout = map_layout.arrange(nodes, drawn, 6)
  expect 300 <= trace_links(drawn, layout).size <= 600
  expect trace_links(leading_from("0", links), layout).size == 299
}
