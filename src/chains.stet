// Finds the chains of links that lead from some models to all the others.
part proofs/chains

import ./links { Link }

pub data Chain { start: Text, links: List<Link> }

// How many members are behind the link that has the fewest.
fn Chain.support(self) -> Int {
  claim every link in @links { result <= link.reports.size }
  claim if @links.is_empty() {
    result == Int.max_value()
  } else {
    any link in @links { result == link.reports.size }
  }

  @links.map(link => Int(link.reports.size)).min() else Int.max_value()
}

// Returns a chain to each model that can be reached from one of `starts`, by that model's id. It
// has the fewest links, and of those that do, the most support.
pub fn shortest(starts: [Text], links: [Link]) -> Map<Text, Chain> {
  claim every id, chain in result { chain.follows(starts, links) and chain.end() == id }
  claim every other: Chain {
    if other.follows(starts, links) {
      result.get(other.end()) is some(found) and found.is_as_good_as(other.links)
    }
  } by {
    nothing_is_better(result, starts, links, other, other.links.size)
  }

  claim terminates

  var best = Map.of(starts, start => (start, Chain { start, links: [] }))
  loop {
    // Each chain so far is a real one, though it may not be the best yet.
    invariant is_sound(best, starts, links)
    decreases room_to_improve(best, links)

    if not improve(edit best, starts, links) { return best }
  }
}

// Tries each link on the end of the best chain that leads to it. Returns whether any of them
// helped.
fn improve(edit best: Map<Text, Chain>, starts: [Text], links: [Link]) -> Bool {
  proved require is_sound(best, starts, links)
  claim is_sound(best, starts, links)
  claim result or every link in links { is_no_help(link, best) }
  claim if result {
    room_to_improve(best, links) < room_to_improve(old best, links)
  }

  var has_improved = false
  for done, link in links {
    invariant is_sound(best, starts, links)
    invariant has_improved or every tried in links[..done] { is_no_help(tried, best) }
    invariant room_to_improve(best, links) + Int(has_improved) <= room_to_improve(old best, links)

    chain = best.get(link.from) else continue
    if best.get(link.to) is some(rival) and not would_beat(chain, link, rival) { continue }
    spec before = best
    best[link.to] = Chain { start: chain.start, links: chain.links + [link] }
    prove badness(best.get(link.to)) < badness(before.get(link.to))
    proof has_less_room(before, best, links, link.to)
    has_improved = true
  }

  has_improved
}

fn would_beat(chain: Chain, next: Link, rival: Chain) -> Bool {
  claim result or rival.is_as_good_as(chain.links + [next])

  length = chain.links.size + 1
  if length != rival.links.size { return length < rival.links.size }
  min(chain.support(), next.reports.size) > rival.support()
}

// ## What the claims mean

// The model that a chain has reached after `count` of its links.
spec fn Chain.model_after(self, count: Int) -> Text {
  if 0 < count <= @links.size { @links[count - 1].to } else { @start }
}

pub spec fn Chain.end(self) -> Text { @model_after(@links.size) }

// It begins at one of `starts`, and each of its links is a real one that begins where the last
// ended.
pub spec fn Chain.follows(self, starts: [Text], links: [Link]) -> Bool {
  starts.has(@start)
    and every i in 0..@links.size { links.has(@links[i]) and @links[i].from == @model_after(i) }
}

// It has fewer links than `others`, or else as many, and none is weaker than the weakest of those.
pub spec fn Chain.is_as_good_as(self, others: [Link]) -> Bool {
  if @links.size != others.size { return @links.size < others.size }
  every link in @links {
    any other in others { other.reports.size <= link.reports.size }
  }
}
