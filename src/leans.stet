// Works out which models run large or small, for the map. Suggestions don't use any of this.
import graph
import ./branches { Branch }
import ./links { Link }
import ./median { median }

// Models that are linked to each other, by id, each with its *lean*: how many half sizes more
// people take in it than in the group's middle model. So a model with a positive lean runs small.
pub type Group = Map<Text, Int>

// A link in just one of its directions, with numbers for its models. One that's held is drawn with
// its `difference`, whatever the others say.
data Edge { from: Int, to: Int, reports: [Int], difference: Int, is_held: Bool = false }

// A link is *firm* if this many of its runners report exactly its difference.
const firm_runners = 3

// More rounds than this seldom help.
const settling_rounds = 4

// Returns the largest group first. A model that has no link isn't in any.
pub fn groups(links: [Link]) -> List<Group> {
  ids = most_worn_first(links)
  numbers = Map.of(List.filled_by(ids.size, it => it), number => (ids[number], number))
  var edges = List<Edge>(), joined = graph.UnionFind()
  for link in links {
    if link.from > link.to { continue }
    (from, to) = (numbers[link.from], numbers[link.to])
    edges.push(Edge { from, to, reports: link.reports, difference: link.difference })
    _ = joined.union(from, to)
  }

  var found = Map<Size, Group>()
  for number, lean in settle_firm_first(ids.size, edges) {
    edit group = found.get_or_insert(joined.find(number), Group())
    group[ids[number]] = lean
  }

  found.values().map(around_middle).sorted_by(group => -group.size)
}

fn most_worn_first(links: [Link]) -> List<Text> {
  var reports = Map<Text, Int>()
  for link in links { reports.get_or_insert(link.from, 0) += link.reports.size }
  reports.keys().sorted_by(id => -reports[id])
}

fn around_middle(take group: Group) -> Group {
  middle = median(group.values())
  for id in group.keys() { group[id] -= middle }
  group
}

// A runner counts once in a link, but one with many pairs is in many links, and could outvote any
// number of others. But one runner can't sway a firm link. So the firm links are settled among
// themselves, and then held while all the rest are.
fn settle_firm_first(model_count: Size, edges: [Edge]) -> List<Int> {
  by_firm = settle(model_count, edges.filter(is_firm))
  with_firm_held = edges.map(edge => {
    if is_firm(edge) {
      Edge { ..edge, difference: gap(edge, by_firm), is_held: true }
    } else {
      edge
    }
  })

  settle(model_count, with_firm_held)
}

fn is_firm(edge: Edge) -> Bool { edge.runners_for(edge.difference) >= firm_runners }

fn Edge.runners_for(self, difference: Int) -> Int { @reports.count(it => it == difference) }

// Returns each model's lean, measured from the lowest model in its group. Held edges have to agree
// with each other. They go into each tree first, so none leaves a branch whose stem isn't held.
//
// Models only ever move a whole branch at a time. Every edge that leaves a branch is on a loop with
// its stem, so where two parts of the map meet at one model, a move is made by just one part's
// reports, and changes no distance in the other. To keep it so, the order of the edges has to
// depend on nothing but those edges, and not on the models' numbers or how worn they are.
fn settle(model_count: Size, edges: [Edge]) -> List<Int> {
  var leans = List.filled(model_count, 0)
  most_runners_first = edges.sorted_by(edge => (not edge.is_held, -edge.reports.size))
  for branch in branches_of(model_count, most_runners_first) {
    stem = most_runners_first[branch.stem]
    move(edit leans, branch, shift_for(branch, stem, stem.difference, leans))
  }

  // A stem may rest on one runner, so each branch then moves to where most of its reports put it.
  // Ties go the other way in each round, so that a model isn't always tied to the same others.
  edges_at = by_model(model_count, edges)
  for round in 0..settling_rounds {
    var best_met_first = if round % 2 == 0 { edges.list() } else { edges.reversed() }
    best_met_first.sort_by(edge => (not edge.is_held, -backing(edge, leans)))
    for branch in branches_of(model_count, best_met_first) {
      if best_met_first[branch.stem].is_held { continue }
      move(edit leans, branch, correction(branch, edges_at, leans))
    }
  }

  leans
}

// How many runners report an edge just as it's drawn. Counting stops at enough for a firm link, so
// that a busy club's edges tie. That keeps its trees shallow, and their branches quick to move.
fn backing(edge: Edge, leans: [Int]) -> Int {
  min(edge.runners_for(gap(edge, leans)), firm_runners)
}

fn branches_of(model_count: Size, edges: [Edge]) -> List<Branch> {
  branches.grow(model_count, edges.map(edge => (edge.from, edge.to)))
}

fn by_model(model_count: Size, edges: [Edge]) -> List<List<Edge>> {
  var edges_at = List.filled(model_count, List<Edge>())
  for edge in edges {
    edges_at[edge.from].push(edge)
    edges_at[edge.to].push(edge)
  }

  edges_at
}

// How far the edges that leave a branch say that it should move.
fn correction(branch: Branch, edges_at: [List<Edge>], leans: [Int]) -> Int {
  var shifts = List<Int>()
  for model in branch.models {
    for edge in edges_at[model] {
      if branch.models.has(edge.from) and branch.models.has(edge.to) { continue }
      for report in edge.reports { shifts.push(shift_for(branch, edge, report, leans)) }
    }
  }

  median(shifts)
}

// How far a branch has to move for an edge that leaves it to be drawn with this difference.
fn shift_for(branch: Branch, edge: Edge, difference: Int, leans: [Int]) -> Int {
  shortfall = difference - gap(edge, leans)
  if branch.models.has(edge.to) { shortfall } else { -shortfall }
}

fn gap(edge: Edge, leans: [Int]) -> Int { leans[edge.to] - leans[edge.from] }

fn move(edit leans: List<Int>, branch: Branch, shift: Int) {
  for model in branch.models { leans[model] += shift }
}
