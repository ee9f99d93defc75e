// Joins numbered models up into trees, for working out how they run.
import graph

// `stem` is the position of one of a tree's links. `models` are those that it joins to the root.
pub data Branch { stem: Size, models: Set<Int> }

// Takes these links in order, and leaves out any whose models are joined already. Returns a branch
// for each that's taken, in that order. Each tree's root is the model with the lowest number,
// which is in no branch.
pub fn grow(model_count: Size, links: [(Int, Int)]) -> List<Branch> {
  var joined = graph.UnionFind(), stems = List<Size>()
  for stem, (from, to) in links {
    if joined.union(from, to) { stems.push(stem) }
  }

  trees = graph.Network.undirected(model_count, stems.map(stem => links[stem]))
    else panic("a link's model has no number")

  // Each model comes after all of its neighbors but the one toward the root, whose set is empty.
  var beyond = List.filled(model_count, Set<Int>())
  for model in trees.graph.postorder(List.filled_by(model_count, it => it)) {
    var models = Set.of([Int(model)])
    for neighbor in trees.successors(model) {
      for further in beyond[neighbor] { _ = models.add(further) }
    }

    beyond[model] = models
  }

  stems.map(stem => {
    (from, to) = links[stem]
    Branch { stem, models: if beyond[from].has(to) { beyond[to] } else { beyond[from] } }
  })
}
