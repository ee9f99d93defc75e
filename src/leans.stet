// Works out which models run large or small, for the map. Suggestions don't use any of this.
import ./chains
import ./links { Link }
import ./median { median }

// Models that are linked to each other, by id, each with its *lean*: how many half sizes more
// people take in it than in the group's middle model. So a model with a positive lean runs small.
pub type Group = Map<Text, Int>

// Leans seldom move after the second round.
const settling_rounds = 4

// Returns the largest group first. A model that has no link isn't in any.
pub fn groups(links: [Link]) -> List<Group> {
  links_from = links.group_by(link => link.from)
  most_worn_first = links_from.keys().sorted_by(id => -links_from[id].sum(it => it.reports.size))
  var found = List<Group>()
  for id in most_worn_first {
    if not found.any(group => group.has(id)) { found.push(group_around(id, links, links_from)) }
  }

  found.sorted_by(group => -group.size)
}

fn group_around(hub: Text, links: [Link], links_from: Map<Text, List<Link>>) -> Group {
  branches = branches_from(hub, links)
  var group = Group()
  group[hub] = 0
  for branch in branches {
    group[branch.stem.to] = group[branch.stem.from] + branch.stem.difference
  }

  // A stem may rest on one runner, so each branch then moves to where most of its reports put it.
  // It moves as a whole, since the models further out were measured from its first one.
  for _ in 0..settling_rounds {
    for branch in branches {
      shift = correction(branch, group, links_from)
      for id in branch.models { group[id] += shift }
    }
  }

  middle = median(group.values())
  for id in group.keys() { group[id] -= middle }
  group
}

// A link on the way out from the hub, and all the models that are reached through it.
data Branch { stem: Link, models: Set<Text> = Set() }

// There's one for each model but the hub, and those nearest to it are first.
fn branches_from(hub: Text, links: [Link]) -> List<Branch> {
  var branches = Map<Text, Branch>()
  for chain in chains.shortest([hub], links).values().sorted_by(it => it.links.size) {
    stem = chain.links.last() else continue
    branches[stem.to] = Branch { stem }
    var on_the_way = copy stem.to
    while on_the_way != hub {
      edit branch = branches[on_the_way]
      _ = branch.models.add(stem.to)
      on_the_way = branch.stem.from
    }
  }

  branches.values()
}

// How far the links that leave a branch say that it should move.
fn correction(branch: Branch, group: Group, links_from: Map<Text, List<Link>>) -> Int {
  var shifts = List<Int>()
  for id in branch.models {
    for link in links_from[id] {
      if branch.models.has(link.to) { continue }
      gap = group[link.to] - group[link.from]
      for report in link.reports { shifts.push(gap - report) }
    }
  }

  median(shifts)
}
