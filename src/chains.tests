import ./helpers/shelves { Shoe }

fn link(from: Str, to: Str, runners: Size = 1) -> Link {
  Link { from, to, reports: List.filled(runners, 0), difference: 0 }
}

fn route(starts: [Text], links: [Link], goal: Str) -> Text? {
  shortest(starts, links)
    .get(goal)
    .map(chain => chain.start + chain.links.map(it => it.to).join(""))
}

test "one runner's link beats a longer chain that many have worn" {
  expect route(["a"], [link("a", "b", 9), link("b", "c", 9), link("a", "c")], "c") == "ac"
}

test "a chain begins at whichever start is nearest" {
  expect route(["a", "d"], [link("a", "b"), link("b", "c"), link("d", "c")], "c") == "dc"
}

test "of two equally short chains, the one with the stronger weakest link wins" {
  links = [link("a", "b", 9), link("b", "d", 1), link("a", "c", 2), link("c", "d", 2)]
  expect route(["a"], links, "d") == "acd" and route(["a"], links.reversed(), "d") == "acd"
}

test "nothing is reached with no start, or across a gap" {
  links = [link("a", "b"), link("c", "d")]
  expect shortest([], links).is_empty() and route(["a"], links, "d") is none
}

// Tries every walk of exactly `length` links, and returns the best support among them, or 0.
fn best_support(links: [Link], from: Str, goal: Str, length: Int) -> Int {
  if length == 0 {
    return if from == goal { Int.max_value() } else { 0 }
  }

  var best = 0
  for next in links {
    if next.from != from { continue }
    best = max(best, min(next.reports.size, best_support(links, next.to, goal, length - 1)))
  }

  best
}

type Runners = Int where 1 <= it <= 4

test "the search agrees with trying every walk" (drawn: Map<(Shoe, Shoe), Runners>, goal: Shoe) {
  links = drawn.map((ends, runners) => link(ends.0.name, ends.1.name, runners))
  var expected: (Int, Int)? = none
  for length in reverse 0..Shoe.all.size {
    support =
      max(best_support(links, "a", goal.name, length), best_support(links, "b", goal.name, length))
    if support > 0 { expected = (length, support) }
  }

  found = shortest(["a", "b"], links)
  expect found.get(goal.name).map(chain => (Int(chain.links.size), chain.support())) == expected
}
