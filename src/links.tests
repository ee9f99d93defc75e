import ./helpers/shelves { Worn, links_of }

fn summaries(club: [Worn]) -> List<Text> {
  links_of(club).map(link => "{link.from}{link.to} {link.difference} by {link.reports.size}")
}

test "nothing is learned from members who have each worn one model" {
  expect summaries([]).is_empty()
  expect summaries([[], [(:a, 18)], [(:b, 20)]]).is_empty()
}

test "a member links every two of their models, in both directions" {
  expect summaries([[(:c, 17), (:a, 18), (:b, 20)]])
    == ["ab 2 by 1", "ac -1 by 1", "ba -2 by 1", "bc -3 by 1", "ca 1 by 1", "cb 3 by 1"]
}

test "a link is the median of its members' differences, whatever the size of their feet" {
  club: List<Worn> = [[(:a, 10), (:b, 18)], [(:a, 20), (:b, 20)], [(:a, 26), (:b, 27)], [(:a, 30)]]
  expect summaries(club) == ["ab 1 by 3", "ba -1 by 3"]
}

test "each link has exactly one opposite, which reads the same backward" (club: List<Worn>) {
  links = links_of(club)
  for link in links {
    opposites = links.filter(other => other.from == link.to and other.to == link.from)
    expect opposites.map(other => (-other.difference, other.reports.size))
      == [(link.difference, link.reports.size)]
  }
}

test "the order in which members joined makes no difference" (club: List<Worn>) {
  expect summaries(club) == summaries(club.reversed())
}
