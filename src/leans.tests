import ./links { Shoe, Worn, links_of }
import ../share/sizes

fn leans_in(club: [Worn]) -> List<Text> {
  groups(links_of(club)).map(group => group.map((id, lean) => "{id} {lean}").sorted().join(", "))
}

test "leans are measured from each group's middle model, and the largest group is first" {
  club: List<Worn> = [[(:a, 20), (:b, 22)], [(:c, 16), (:d, 17)], [(:c, 21), (:e, 24)], [(:f, 9)]]
  expect leans_in(club) == ["c -1, d 0, e 2", "a -1, b 1"]
  expect leans_in([]).is_empty()
}

test "one runner's odd report doesn't outweigh several others' by another way" {
  (a_and_b, b_and_c): (Worn, Worn) = ([(:a, 18), (:b, 18)], [(:b, 18), (:c, 19)])
  (a_and_d, odd): (Worn, Worn) = ([(:a, 18), (:d, 18)], [(:a, 18), (:c, 12)])
  club = List.filled(4, a_and_b) + List.filled(3, b_and_c) + List.filled(5, a_and_d) + [odd]
  expect leans_in(club) == ["a 0, b 0, c 1, d 0"]
}

test "one runner's odd report doesn't skew the models beyond it" {
  (a_and_b, b_and_c): (Worn, Worn) = ([(:a, 18), (:b, 18)], [(:b, 18), (:c, 18)])
  (a_and_d, odd): (Worn, Worn) = ([(:a, 18), (:d, 18)], [(:a, 18), (:c, 14)])
  (c_and_e, e_and_f): (Worn, Worn) = ([(:c, 18), (:e, 19)], [(:e, 18), (:f, 18)])
  club = List.filled(4, a_and_b) + List.filled(3, b_and_c) + List.filled(5, a_and_d) + [odd]
  expect leans_in(club + [c_and_e, e_and_f, e_and_f]) == ["a 0, b 0, c 0, d 0, e 1, f 1"]
}

test "when everyone agrees, leans differ by just what the links say" (owned: List<List<Shoe>>) {
  links = links_of(owned.map(shoes => shoes.map(shoe => (shoe, sizes.ShoeSize(16 + Int(shoe))))))
  found = groups(links)
  for link in links {
    homes = found.filter(group => group.has(link.from))
    expect homes.map(group => group[link.to] - group[link.from]) == [link.difference]
  }
}

test "however runners disagree, each linked model is in one group, around its middle" (
  club: List<Worn>,
) {
  links = links_of(club)
  found = groups(links)
  for link in links {
    expect found.filter(group => group.has(link.from)).map(group => group.has(link.to)) == [true]
  }

  for group in found {
    expect group.all((id, _) => links.any(link => link.from == id))
    expect 2 * max(group.count((_, lean) => lean < 0), group.count((_, lean) => lean > 0))
      <= group.size
  }
}
