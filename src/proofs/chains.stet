// Why the search finds the best chains, and why it ends.
part of chains

spec fn is_sound(best: Map<Text, Chain>, starts: [Text], links: [Link]) -> Bool {
  (every id, chain in best { chain.follows(starts, links) and chain.end() == id })
    and every start in starts { best.get(start) is some(chain) and chain.links.is_empty() }
}

spec fn is_no_help(link: Link, best: Map<Text, Chain>) -> Bool {
  if best.get(link.from) is some(near) {
    best.get(link.to) is some(far) and far.is_as_good_as(near.links + [link])
  }
}

// Once no link helps, no other chain is better, by induction along that chain.
proof fn nothing_is_better(
  best: Map<Text, Chain>,
  starts: [Text],
  links: [Link],
  other: Chain,
  count: Int,
) {
  require is_sound(best, starts, links) and every link in links { is_no_help(link, best) }
  require other.follows(starts, links) and 0 <= count <= other.links.size
  claim best.get(other.model_after(count)) is some(found)
    and found.is_as_good_as(other.links[..count])

  if count > 0 { nothing_is_better(best, starts, links, other, count - 1) }
}

// Every round but the last makes this smaller.
spec fn room_to_improve(best: Map<Text, Chain>, links: [Link]) -> Int {
  claim result >= 0

  links.sum(link => badness(best.get(link.to)))
}

// One more link outweighs any support, and having no chain is worst of all.
spec fn badness(found: Chain?) -> Int {
  claim result >= 0

  huge = Int.max_value() + 1
  chain = found else return huge * huge
  (chain.links.size + 1) * huge - chain.support()
}

proof fn has_less_room(before: Map<Text, Chain>, after: Map<Text, Chain>, links: [Link], id: Str) {
  require badness(after.get(id)) < badness(before.get(id))
  require every link in links {
    link.to == id or identical(after.get(link.to), before.get(link.to))
  }

  claim room_to_improve(after, links) + links.count(link => link.to == id)
    <= room_to_improve(before, links)

  if links.size > 0 { has_less_room(before, after, links[..links.size - 1], id) }
}
