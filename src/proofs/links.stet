// Lemmas about the reports behind a link.
part of links

proof fn reads_the_same_backward(there: Link, back: Link, shelves: [Shelf]) {
  require is_faithful(there, shelves) and is_faithful(back, shelves)
  require back.from == there.to and back.to == there.from
  claim back.difference == -there.difference

  reports_are_opposite(shelves, there.from, there.to)

  // No two sizes are further apart than this, so neither median overflows.
  prove every change in there.reports { -40 <= change <= 40 }
  prove every change in back.reports { -40 <= change <= 40 }
  is_mirrored(there.reports, back.reports)
}

proof fn reports_are_opposite(shelves: [Shelf], from: Str, to: Str) {
  spec there = shelves.filter_map(shelf => report(shelf, from, to))
  spec back = shelves.filter_map(shelf => report(shelf, to, from))
  claim back.size == there.size and every i, change in there { back[i] == -change }

  if shelves.size > 0 { reports_are_opposite(shelves[..shelves.size - 1], from, to) }
}

proof fn only_wearers_report(shelves: [Shelf], from: Str, to: Str) {
  spec reports = shelves.filter_map(shelf => report(shelf, from, to))
  claim reports
    == shelves.filter(shelf => shelf.has(from)).filter_map(shelf => report(shelf, from, to))
  claim reports.size == shelves.count(shelf => shelf.has(from) and shelf.has(to))
}

// Links depend only on which differences were reported, and not on who reported them or their
// sizes.
pub proof fn follow_from_reports(
  links: [Link],
  shelves: [Shelf],
  other_links: [Link],
  other_shelves: [Shelf],
) {
  require are_those_of(links, shelves) and are_those_of(other_links, other_shelves)
  require have_same_reports(shelves, other_shelves)
  claim identical(links, other_links)

  prove every link in links {
    any other in other_links { identical(link, other) }
  } by {
    has_twin(link, shelves, other_links, other_shelves)
  }

  prove every link in other_links {
    any other in links { identical(link, other) }
  } by {
    has_twin(link, other_shelves, links, shelves)
  }

  same_members_sorted(
    links,
    other_links,
    (a, b) => a.from < b.from or (a.from == b.from and a.to < b.to),
  )
}

proof fn has_twin(link: Link, shelves: [Shelf], other_links: [Link], other_shelves: [Shelf]) {
  require is_faithful(link, shelves) and are_those_of(other_links, other_shelves)
  require is_permutation(
    reports_on(shelves, link.from, link.to),
    reports_on(other_shelves, link.from, link.to),
  )
  claim any other in other_links { identical(link, other) }

  if other_links.first_where(it => it.from == link.from and it.to == link.to) is some(twin) {
    permutation_sorted(link.reports, twin.reports, (a, b) => a < b)
  }
}

// If each member has the same sizes in two clubs, so do the reports, in whatever order.
pub proof fn follow_from_sizes(one: Map<Text, Shelf>, other: Map<Text, Shelf>) {
  require every member: Text {
    every model: Text { one.get(member)?.get(model) == other.get(member)?.get(model) }
  }

  claim have_same_reports(one.values(), other.values())

  prove every from: Text {
    every to: Text {
      every change: Int {
        reports_on(one.values(), from, to).count_of(change)
          == reports_on(other.values(), from, to).count_of(change)
      }
    }
  } by {
    count_alike(SpecMap.of(one), SpecMap.of(other), shelf => report(shelf, from, to) == change)
    counts_reporters(one, from, to, change, one.size)
    counts_reporters(other, from, to, change, other.size)
  }
}

proof fn counts_reporters(shelves: Map<Text, Shelf>, from: Str, to: Str, change: Int, count: Int) {
  require 0 <= count <= shelves.size
  claim reports_on(shelves.values()[..count], from, to).count_of(change)
    == shelves.entry_list()[..count].count(it => report(it.value, from, to) == change)

  if count > 0 { counts_reporters(shelves, from, to, change, count - 1) }
}

proof fn count_alike(
  one: SpecMap<Text, Shelf>,
  other: SpecMap<Text, Shelf>,
  counts: fn(Shelf) -> Bool,
) {
  require every member: Text {
    (one.get(member) is some(a) and counts(a)) == (other.get(member) is some(b) and counts(b))
  }

  claim one.entry_list().count(it => counts(it.value))
    == other.entry_list().count(it => counts(it.value))
  decreases one.size()

  if one.size() > 0 {
    spec member = one.entry_list()[0].key
    count_alike(one.without(member), other.without(member), counts)
  }
}
