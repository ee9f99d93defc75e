// Works out a member's size in the models that they haven't worn.
import ../share/sizes { ShoeSize }
import ./chains { Chain }
import ./links { Link, Shelf }

// `size` is none if the chain leads to a size that isn't made.
pub data Suggestion { chain: Chain, size: ShoeSize? }

// Returns a suggestion for each model that's linked to this shelf and isn't on it, by its id.
pub fn for_shelf(shelf: Shelf, links: [Link]) -> Map<Text, Suggestion> {
  // Each chain leads from a pair that they own, and its differences add up to the suggested size.
  claim every id, suggestion in result {
    spec chain = suggestion.chain
    chain.follows(shelf.keys(), links) and chain.end() == id and adds_up(suggestion, shelf)
  }

  // Any unfamiliar model that some chain reaches has a suggestion, and by no worse a chain.
  claim every other: Chain {
    if other.follows(shelf.keys(), links) and not shelf.has(other.end()) {
      result.get(other.end()) is some(found) and found.chain.is_as_good_as(other.links)
    }
  }

  // The club never overrules a member's own fit, or guesses at a model that has no link.
  claim every id, _ in result { not shelf.has(id) and links.any(link => link.to == id) }

  reached = chains.shortest(shelf.keys(), links)
  var suggestions = Map<Text, Suggestion>()
  for id, chain in reached {
    invariant every done, its_chain in reached {
      _rest.has(done) or shelf.has(done) or suggestions.get(done)?.chain == its_chain
    }

    if shelf.has(id) { continue }
    size = ShoeSize.of(shelf[chain.start] + chain.difference())
    suggestions[id] = Suggestion { chain, size }
  }

  suggestions
}

spec fn adds_up(suggestion: Suggestion, shelf: Shelf) -> Bool {
  own_size = shelf.get(suggestion.chain.start) else return false
  total = own_size + suggestion.chain.links.sum(link => link.difference)
  if suggestion.size is some(size) { size == total } else { total < 2 * 1 or total > 2 * 18 }
}
