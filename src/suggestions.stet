// Works out a member's UK size in the models that they haven't worn.
import ../share/sizes { UkSize }
import ./chains { Chain }
import ./links { are_those_of, Link, reports_on, Shelf }

// `uk_size` may be outside 1 to 18, and still be made in another scale.
pub data Suggestion { chain: Chain, uk_size: Int }

// Returns a suggestion for each model that's linked to this shelf and isn't on it, by its id.
// It starts from `best_fit`, unless another pair has a chain with fewer links.
pub fn for_shelf(shelf: Shelf, best_fit: Text?, links: [Link]) -> Map<Text, Suggestion> {
  claim are_right(result, shelf, best_fit, links)

  // The club never overrules a member's own fit, or guesses at a model that has no link.
  claim every id, _ in result { not shelf.has(id) and links.any(link => link.to == id) }

  reached = best_chains(shelf, best_fit, links)
  var suggestions = Map<Text, Suggestion>()
  for id, chain in reached {
    invariant every done, its_chain in reached {
      _rest.has(done) or shelf.has(done) or suggestions.get(done)?.chain == its_chain
    }

    if shelf.has(id) { continue }
    suggestions[id] = Suggestion { chain, uk_size: size_along(shelf[chain.start], chain.links) }
  }

  suggestions
}

fn best_chains(shelf: Shelf, best_fit: Text?, links: [Link]) -> Map<Text, Chain> {
  claim every id, chain in result { is_best(chain, id, shelf, best_fit, links) }
  claim every id: Text { result.has(id) or is_unconnected(id, shelf, links) }
  claim if best_fit is none { identical(result, chains.shortest(shelf.keys(), links)) }

  var best = chains.shortest(shelf.keys(), links)
  if best_fit is some(start) and shelf.has(start) {
    spec nearest = best
    from_best_fit = chains.shortest([start], links)
    for id, chain in from_best_fit {
      invariant every model: Text {
        spec is_as_short = from_best_fit.get(model)?.links.size == nearest.get(model)?.links.size
        spec is_replaced = is_as_short and not _rest.has(model)
        identical(
          best.get(model),
          if is_replaced { from_best_fit.get(model) } else { nearest.get(model) },
        )
      }

      if chain.links.size == best[id].links.size { best[id] = chain }
    }
  }

  best
}

// The size that these links lead to, for someone who takes `start` where they begin.
pub fn size_along(start: UkSize, links: [Link]) -> Int {
  start + links.sum(link => link.difference)
}

// If each model really runs large or small by a fixed amount, and every report bears that out, then
// any chain adds up to the true difference between its ends.
pub proof fn is_true_if_all_agree(
  chain: Chain,
  links: [Link],
  shelves: [Shelf],
  offset: fn(Str) -> Int,
) {
  require are_those_of(links, shelves) and chain.follows([chain.start], links)
  require every shelf in shelves {
    every from, low in shelf {
      every to, high in shelf { high - low == offset(to) - offset(from) }
    }
  }

  claim chain.links.sum(link => link.difference) == offset(chain.end()) - offset(chain.start)

  prove every link in links { link.difference == offset(link.to) - offset(link.from) } by {
    prove every report in reports_on(shelves, link.from, link.to) {
      report == offset(link.to) - offset(link.from)
    }

    prove every report in link.reports { report == offset(link.to) - offset(link.from) }
  }

  prove every count in 1..=chain.links.size {
    chain.links[..count].sum(link => link.difference)
      == offset(chain.links[count - 1].to) - offset(chain.start)
  }
}

// ## What the claims mean

// Each suggestion follows a best chain, whose differences add up to its size. Any unfamiliar model
// that some chain reaches has one.
pub spec fn are_right(
  suggested: Map<Text, Suggestion>,
  shelf: Shelf,
  best_fit: Text?,
  links: [Link],
) -> Bool {
  (every id, suggestion in suggested {
    is_best(suggestion.chain, id, shelf, best_fit, links) and adds_up(suggestion, shelf)
  })
    and every id: Text {
      shelf.has(id) or suggested.has(id) or is_unconnected(id, shelf, links)
    }
}

pub spec fn is_best(chain: Chain, id: Str, shelf: Shelf, best_fit: Text?, links: [Link]) -> Bool {
  leads_to(chain, id, shelf, links) and every other: Chain {
    if leads_to(other, id, shelf, links) { is_no_worse(chain, other, best_fit) }
  }
}

// The fewest links come first, then starting from the best fit, and then the most runners.
spec fn is_no_worse(chain: Chain, other: Chain, best_fit: Text?) -> Bool {
  if chain.links.size != other.links.size { return chain.links.size < other.links.size }
  if (best_fit == chain.start) != (best_fit == other.start) { return best_fit == chain.start }
  chain.is_as_good_as(other.links)
}

pub spec fn is_unconnected(id: Str, shelf: Shelf, links: [Link]) -> Bool {
  every chain: Chain { not leads_to(chain, id, shelf, links) }
}

spec fn leads_to(chain: Chain, id: Str, shelf: Shelf, links: [Link]) -> Bool {
  chain.follows(shelf.keys(), links) and chain.end() == id
}

spec fn adds_up(suggestion: Suggestion, shelf: Shelf) -> Bool {
  own_size = shelf.get(suggestion.chain.start) else return false
  suggestion.uk_size == own_size + suggestion.chain.links.sum(link => link.difference)
}
