// Turns members' fits into links between models. A link has differences, and nobody's size or name.
part proofs/links

import ../share/sizes { UkSize }
import ./median { is_mirrored, median }

// One member's fits: their UK size in each model, by the model's id.
pub type Shelf = Map<Text, UkSize>

// Each member who has worn both models reports how many half sizes more they take in `to` than in
// `from`. `difference` is the median of those reports. They're sorted, since the members' order
// could tell whose is whose.
pub data Link { from: Text, to: Text, reports: List<Int>, difference: Int }

// Returns a link in each direction for every two models that somebody has worn.
pub fn between_models(shelves: [Shelf]) -> List<Link> {
  claim are_those_of(result, shelves)

  // Going to a model and back again never changes anyone's size.
  claim every there in result {
    every back in result {
      if back.from == there.to and back.to == there.from { there.difference + back.difference == 0 }
    }
  } by {
    reads_the_same_backward(there, back, shelves)
  }

  models = models_on(shelves)
  var links = List<Link>()
  for done, from in models {
    // The links so far are right, and are all those from the models that are done.
    invariant every link in links { is_faithful(link, shelves) }
    invariant are_in_order(links)
    invariant every link in links {
      every k in done..models.size { link.from < models[k] }
    }

    invariant every model in models[..done] { has_links_from(links, model, shelves) }

    links.append(links_from(from, shelves))
  }

  links
}

pub spec fn are_those_of(links: [Link], shelves: [Shelf]) -> Bool {
  (every link in links { is_faithful(link, shelves) })
    and (every from: Text { has_links_from(links, from, shelves) })
    and are_in_order(links)
}

// A link has one report from each member who has worn both models, and no others.
spec fn is_faithful(link: Link, shelves: [Shelf]) -> Bool {
  link.from != link.to
    and link.reports.size == shelves.count(shelf => shelf.has(link.from) and shelf.has(link.to))
    and is_permutation(link.reports, reports_on(shelves, link.from, link.to))
    and link.reports.is_sorted()
    and not link.reports.is_empty()
    and link.difference == median(link.reports)
}

pub spec fn reports_on(shelves: [Shelf], from: Str, to: Str) -> [Int] {
  shelves.filter_map(shelf => report(shelf, from, to))
}

// They go by their models' ids, with no ties. So no pair has two links in one direction, and the
// order says nothing of who reported what.
pub spec fn are_in_order(links: [Link]) -> Bool {
  every j, later in links {
    every i in 0..j {
      spec earlier = links[i]
      earlier.from < later.from or (earlier.from == later.from and earlier.to < later.to)
    }
  }
}

spec fn has_links_from(links: [Link], from: Str, shelves: [Shelf]) -> Bool {
  every shelf in shelves {
    every to, _ in shelf {
      if shelf.has(from) and from != to { links.any(link => link.from == from and link.to == to) }
    }
  }
}

fn links_from(from: Str, shelves: [Shelf]) -> List<Link> {
  claim every link in result { link.from == from and is_faithful(link, shelves) }
  claim are_in_order(result)
  claim has_links_from(result, from, shelves)

  // Most members haven't worn a given model, so it's much quicker to set those aside once.
  wearers = shelves.filter(shelf => shelf.has(from))
  others = models_on(wearers)
  var links = List<Link>()
  for done, to in others {
    invariant every link in links { link.from == from and is_faithful(link, shelves) }
    invariant are_in_order(links)
    invariant every link in links {
      every k in done..others.size { link.to < others[k] }
    }

    invariant every other in others[..done] {
      every shelf in shelves {
        if shelf.has(from) and shelf.has(other) and from != other {
          links.any(link => link.from == from and link.to == other)
        }
      }
    }

    proof only_wearers_report(shelves, from, to)
    reports = wearers.filter_map(shelf => report(shelf, from, to)).sorted()
    if from == to or reports.is_empty() { continue }
    prove is_permutation(reports, reports_on(shelves, from, to))
    prove reports.is_sorted()
    new_link = Link { from, to, reports, difference: median(reports) }
    prove is_faithful(new_link, shelves)
    links.push(new_link)
  }

  links
}

fn report(shelf: Shelf, from: Str, to: Str) -> Int? {
  claim (result is not none) == (shelf.has(from) and shelf.has(to))
  claim if result is some(change) { shelf[from] + change == shelf[to] }

  Int(try shelf.get(to)) - Int(try shelf.get(from))
}

// They're sorted so that the links' order doesn't depend on who joined first.
fn models_on(shelves: [Shelf]) -> List<Text> {
  claim every shelf in shelves {
    every id, _ in shelf { result.has(id) }
  }

  claim every j in 0..result.size {
    every i in 0..j { result[i] < result[j] }
  }

  Set.of(shelves.flat_map(shelf => shelf.keys())).into_list().sorted()
}

pub spec fn have_same_reports(one: [Shelf], other: [Shelf]) -> Bool {
  every from: Text {
    every to: Text {
      is_permutation(reports_on(one, from, to), reports_on(other, from, to))
    }
  }
}
