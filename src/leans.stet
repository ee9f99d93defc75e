// Works out which models run large or small, for the map. Suggestions don't use any of this.
//
// NOTES.md gives the map two rules, and leans.tests tries both on drawn clubs:
// 1. One odd runner can't bend a link on which three others agree. `settle_firm_first` says why.
// 2. Where two parts of the map meet at one model, neither bends the other. `settle` says why.
import graph
import ./branches { Branch }
import ./links { Link }
import ./median { median }

// Models that are linked to each other, by id, each with its *lean*: how many half sizes more
// people take in it than in the group's middle model. So a model with a positive lean runs small.
pub type Group = Map<Text, Int>

// A link in just one of its directions, with numbers for its models. `difference` is always the
// median of its reports. Its *gap* is how far apart the map has its models, and one that's *held*
// has the gap in `held_at`, whatever the others say. That's an i32 because a larger Edge makes a
// full club's overview run out of memory sooner.
data Edge { from: Int, to: Int, reports: [Int], difference: Int, held_at: i32? = none }

fn Edge.is_held(self) -> Bool { @held_at is not none }

fn Edge.runners_for(self, difference: Int) -> Int { @reports.count(it => it == difference) }

// A link is *firm* if this many of its runners report exactly its difference.
const firm_runners = 3

// More rounds than this seldom help.
const settling_rounds = 4

// Returns the largest group first. A model that has no link isn't in any.
pub fn groups(links: [Link]) -> List<Group> {
  ids = most_worn_first(links)
  numbers = Map.of(List.filled_by(ids.size, it => it), number => (ids[number], number))
  var edges = List<Edge>(), joined = graph.UnionFind()
  for link in links {
    if link.from > link.to { continue }
    (from, to) = (numbers[link.from], numbers[link.to])
    edges.push(Edge { from, to, reports: link.reports, difference: link.difference })
    _ = joined.union(from, to)
  }

  var found = Map<Size, Group>()
  for number, lean in settle_firm_first(ids.size, edges) {
    edit group = found.get_or_insert(joined.find(number), Group())
    group[ids[number]] = lean
  }

  found.values().map(around_middle).sorted_by(group => -group.size)
}

// The order in which models are numbered, by how many reports their links have. It changes no gap
// between two models, but it does break two ties:
// - `settle` leaves a group's first model at 0, and `around_middle` rounds toward 0. So a middle
//   that falls on a quarter size goes toward the most worn model. If half of a group runs ½ smaller
//   than the rest, that decides which half reads "Typical fit".
// - Of two groups that are equally large, the one with the most worn model comes first.
fn most_worn_first(links: [Link]) -> List<Text> {
  var reports = Map<Text, Int>()
  for link in links { reports.get_or_insert(link.from, 0) += link.reports.size }
  reports.keys().sorted_by(id => -reports[id])
}

// If the middle falls on a quarter size, `median` rounds it toward 0.
fn around_middle(take group: Group) -> Group {
  middle = median(group.values())
  for id in group.keys() { group[id] -= middle }
  group
}

// ## Rule 1: firm links are settled first

// A runner counts once in a link, but one with many pairs is in many links, and could outvote any
// number of others. So the firm links are settled among themselves, and then held while the rest
// are.
//
// Say that all the runners but one agree. A link that three of them have worn is firm, since the
// odd one can't move its median. And every firm link is as they say, since at least two of them
// report its difference. So `place` draws all the firm links as they say, and `correct` moves none,
// since most of each one's reports fit. They're then held just so.
fn settle_firm_first(model_count: Size, edges: [Edge]) -> List<Int> {
  by_firm = settle(model_count, edges.filter(is_firm))

  // Firm links may disagree around a loop, so each is held at its gap, and not at its difference.
  with_firm_held = edges.map(edge => {
    if is_firm(edge) { Edge { ..edge, held_at: i32(gap(edge, by_firm)) } } else { edge }
  })

  settle(model_count, with_firm_held)
}

fn is_firm(edge: Edge) -> Bool { edge.runners_for(edge.difference) >= firm_runners }

// ## Rule 2: models move a whole branch at a time

// Returns each model's lean, measured from the first-numbered model in its group.
//
// Both steps join the models into trees, and only ever move a whole branch: all the models beyond
// one edge, which is its stem. Every other edge that leaves a branch is on a loop with its stem,
// and no loop goes through two parts that meet at one model. So a move is decided by one part's
// reports, and it takes along all of the other part or none of it.
//
// The trees in one part mustn't depend on the other either. So edges are only sorted by their own
// reports and gaps, with ties left in the order of their models' ids. Sorting them by their models'
// numbers would break the rule, since a report in either part adds to the shared model's wear.
//
// Held edges have to agree with each other. They go into each tree first, so none leaves a branch
// whose stem isn't held, and no correction changes their gaps.
fn settle(model_count: Size, edges: [Edge]) -> List<Int> {
  var leans = place(model_count, edges)
  edges_at = by_model(model_count, edges)
  for round in 0..settling_rounds {
    // Ties go the other way in each round, so that a model isn't always tied to the same others.
    correct(edit leans, if round % 2 == 0 { edges.list() } else { edges.reversed() }, edges_at)
  }

  leans
}

// Joins the models by the edges that have the most runners, and draws each of those as it reads.
fn place(model_count: Size, edges: [Edge]) -> List<Int> {
  var leans = List.filled(model_count, 0)
  most_runners_first = edges.sorted_by(edge => (not edge.is_held(), -edge.reports.size))
  for branch in branches_of(model_count, most_runners_first) {
    stem = most_runners_first[branch.stem]
    move(edit leans, branch, shift_for(branch, stem, stem.held_at else stem.difference, leans))
  }

  leans
}

// A stem may rest on one runner. So this joins the models again, by the edges that best bear the
// map out, and moves each branch to where most of its reports put it.
fn correct(edit leans: List<Int>, take edges: List<Edge>, edges_at: [List<Edge>]) {
  edges.sort_by(edge => (not edge.is_held(), -backing(edge, leans)))
  for branch in branches_of(leans.size, edges) {
    if edges[branch.stem].is_held() { continue }
    move(edit leans, branch, correction(branch, edges_at, leans))
  }
}

// How many runners report an edge just as it's drawn. Counting stops at enough for a firm link, so
// that a busy club's edges tie. That keeps its trees shallow, and their branches quick to move.
fn backing(edge: Edge, leans: [Int]) -> Int {
  min(edge.runners_for(gap(edge, leans)), firm_runners)
}

fn branches_of(model_count: Size, edges: [Edge]) -> List<Branch> {
  branches.grow(model_count, edges.map(edge => (edge.from, edge.to)))
}

fn by_model(model_count: Size, edges: [Edge]) -> List<List<Edge>> {
  var edges_at = List.filled(model_count, List<Edge>())
  for edge in edges {
    edges_at[edge.from].push(edge)
    edges_at[edge.to].push(edge)
  }

  edges_at
}

// How far the edges that leave a branch say that it should move.
fn correction(branch: Branch, edges_at: [List<Edge>], leans: [Int]) -> Int {
  var shifts = List<Int>()
  for model in branch.models {
    for edge in edges_at[model] {
      if branch.models.has(edge.from) and branch.models.has(edge.to) { continue }
      for report in edge.reports { shifts.push(shift_for(branch, edge, report, leans)) }
    }
  }

  median(shifts)
}

// How far a branch has to move for an edge that leaves it to be drawn with this gap.
fn shift_for(branch: Branch, edge: Edge, wanted: Int, leans: [Int]) -> Int {
  shortfall = wanted - gap(edge, leans)
  if branch.models.has(edge.to) { shortfall } else { -shortfall }
}

// `leans` are by the models' numbers.
fn gap(edge: Edge, leans: [Int]) -> Int { leans[edge.to] - leans[edge.from] }

fn move(edit leans: List<Int>, branch: Branch, shift: Int) {
  for model in branch.models { leans[model] += shift }
}
