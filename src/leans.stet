// Works out which models run large or small, for the map. Suggestions don't use any of this.
import ./chains
import ./links { Link }
import ./median { median }

// Models that are linked to each other, by id, each with its *lean*: how many half sizes more
// people take in it than in the group's middle model. So a model with a positive lean runs small.
pub type Group = Map<Text, Int>

// Leans seldom move after the second round.
const settling_rounds = 4

// Returns the largest group first. A model that has no link isn't in any.
pub fn groups(links: [Link]) -> List<Group> {
  links_from = links.group_by(link => link.from)
  most_worn_first = links_from.keys().sorted_by(id => -links_from[id].sum(it => it.reports.size))
  var found = List<Group>()
  for id in most_worn_first {
    if not found.any(group => group.has(id)) { found.push(group_around(id, links, links_from)) }
  }

  found.sorted_by(group => -group.size)
}

fn group_around(hub: Text, links: [Link], links_from: Map<Text, List<Link>>) -> Group {
  var group = Group()
  for id, chain in chains.shortest([hub], links) { group[id] = chain.difference() }

  // A chain may rest on one runner, so each model then moves to where most of its reports put it.
  for _ in 0..settling_rounds {
    for id in group.keys() { group[id] += correction(group, links_from[id]) }
  }

  middle = median(group.values())
  for id in group.keys() { group[id] -= middle }
  group
}

// How far a model's links say that it should move.
fn correction(group: Group, own_links: [Link]) -> Int {
  median(own_links.flat_map(link => {
    gap = group[link.to] - group[link.from]
    link.reports.map(report => gap - report)
  }))
}
