import random { Rng }
import ../share/sizes { UkSize }
import ./helpers/shelves { Shoe, Worn, links_of, shelf_of }
import ./links { Shelf }

fn leans_in(club: [Worn]) -> List<Text> {
  groups(links_of(club)).map(group => group.map((id, lean) => "{id} {lean}").sorted().join(", "))
}

test "leans are measured from each group's middle model, and the largest group is first" {
  club: List<Worn> = [[(:a, 20), (:b, 22)], [(:c, 16), (:d, 17)], [(:c, 21), (:e, 24)], [(:f, 9)]]
  expect leans_in(club) == ["c -1, d 0, e 2", "a -1, b 1"]
  expect leans_in([]).is_empty()
}

test "one runner's odd report doesn't outweigh several others' by another way" {
  (a_and_b, b_and_c): (Worn, Worn) = ([(:a, 18), (:b, 18)], [(:b, 18), (:c, 19)])
  (a_and_d, odd): (Worn, Worn) = ([(:a, 18), (:d, 18)], [(:a, 18), (:c, 12)])
  club = List.filled(4, a_and_b) + List.filled(3, b_and_c) + List.filled(5, a_and_d) + [odd]
  expect leans_in(club) == ["a 0, b 0, c 1, d 0"]
}

test "one runner's odd report doesn't skew the models beyond it" {
  (a_and_b, b_and_c): (Worn, Worn) = ([(:a, 18), (:b, 18)], [(:b, 18), (:c, 18)])
  (a_and_d, odd): (Worn, Worn) = ([(:a, 18), (:d, 18)], [(:a, 18), (:c, 14)])
  (c_and_e, e_and_f): (Worn, Worn) = ([(:c, 18), (:e, 19)], [(:e, 18), (:f, 18)])
  club = List.filled(4, a_and_b) + List.filled(3, b_and_c) + List.filled(5, a_and_d) + [odd]
  expect leans_in(club + [c_and_e, e_and_f, e_and_f]) == ["a 0, b 0, c 0, d 0, e 1, f 1"]
}

test "a link that three runners agree on holds in a club where several others are off" {
  (up, level): (Worn, Worn) = ([(:a, 18), (:b, 19)], [(:a, 18), (:b, 18)])
  usual: Worn = [(:a, 18), (:c, 18), (:d, 18), (:e, 18), (:f, 18)]
  odd: Worn = usual + [(Shoe.b, UkSize(16))]
  club = List.filled(6, up) + [level, level, usual, odd, odd]
  expect leans_in(club) == ["a 0, b 1, c 0, d 0, e 0, f 0"]
}

test "when everyone agrees, leans differ by just what the links say" (owned: List<List<Shoe>>) {
  links = links_of(owned.map(shoes => shoes.map(shoe => (shoe, UkSize(16 + Int(shoe))))))
  found = groups(links)
  for link in links {
    homes = found.filter(group => group.has(link.from))
    expect homes.map(group => group[link.to] - group[link.from]) == [link.difference]
  }
}

test "however runners disagree, each linked model is in one group, around its middle" (
  club: List<Worn>,
) {
  links = links_of(club)
  found = groups(links)
  for link in links {
    expect found.filter(group => group.has(link.from)).map(group => group.has(link.to)) == [true]
  }

  for group in found {
    expect group.all((id, _) => links.any(link => link.from == id))
    expect 2 * max(group.count((_, lean) => lean < 0), group.count((_, lean) => lean > 0))
      <= group.size
  }
}

// Joins a second club to the first at one model. Its other models are ones that only it has worn.
// Returns what its links say, and then how far apart the map puts their ends.
fn beyond(joint: Shoe, club: [Worn], second: [Worn]) -> (List<Int>, List<Int>) {
  shelves = second.map(worn => Map.of(worn, ((shoe, size)) => {
    (if shoe is :a { Text(joint.name) } else { "other {shoe.name}" }, size)
  }))

  found = groups(links.between_models(club.map(shelf_of) + shelves))
  own_links = links.between_models(shelves)
  gaps = own_links.flat_map(link => {
    found.filter(group => group.has(link.from)).map(group => group[link.to] - group[link.from])
  })

  (own_links.map(link => link.difference), gaps)
}

test "the only link between two parts of the map is drawn as it reads" (
  joint: Shoe,
  club: List<Worn>,
  across: List<(UkSize, UkSize)>,
  far_side: List<Worn>,
) {
  only_link: List<Worn> = across.map(((near, far)) => [(Shoe.a, near), (Shoe.b, far)])
  far_club = far_side.map(worn => worn.filter(((shoe, _)) => shoe is not :a))
  (said, drawn) = beyond(joint, club, only_link + far_club)

  // Links go by their models' ids, so the joint's is the first.
  expect across.is_empty() or drawn[0] == said[0]
}

test "runners who agree are drawn as they reported, whoever disagrees elsewhere" (
  joint: Shoe,
  club: List<Worn>,
  owned: List<List<Shoe>>,
) {
  agreeing = owned.map(shoes => shoes.map(shoe => (shoe, UkSize(16 + Int(shoe)))))
  (said, drawn) = beyond(joint, club, agreeing)
  expect drawn == said
}

// ## Drawn clubs

// How far the map puts `to` above `from`, if they're in one group.
fn drawn_gap(found: [Group], from: Str, to: Str) -> Int? {
  group = try found.first_where(it => it.has(from))
  (try group.get(to)) - group[from]
}

// Gives each model a true lean. Their ids are in no order, since ids break ties.
fn draw_models(edit rng: Rng, count: Int) -> Map<Text, Int> {
  var ids = List.filled_by(count, number => "model {number}")
  rng.shuffle(edit ids)
  Map.of(ids, id => (id, rng.between(-2, 2)))
}

// Someone's fits in these models, each of which is up to `error` from its true size.
fn draw_shelf(edit rng: Rng, ids: [Text], truth: Map<Text, Int>, error: Int) -> Shelf {
  foot = rng.between(14, 22)
  Map.of(ids, id => (id, UkSize(foot + truth[id] + rng.between(-error, error))))
}

// Up to four runners have each set of models, so that links have anything from one to many.
fn draw_club(edit rng: Rng, truth: Map<Text, Int>, error: Int) -> List<Shelf> {
  var club = List<Shelf>()
  for _ in 0..rng.between(1, truth.size) {
    ids = rng.sample(truth.keys(), if rng.chance(0.8) { 2 } else { rng.between(2, truth.size) })
    for _ in 0..rng.between(1, 4) { club.push(draw_shelf(edit rng, ids, truth, error)) }
  }

  club
}

test "whatever one odd runner reports, models that three others have worn are drawn as they say" (
  seed: u32,
) {
  var rng = random.new(seed)
  for _ in 0..10 {
    truth = draw_models(edit rng, rng.between(2, 12))
    agreeing = draw_club(edit rng, truth, error: 0)

    // Fits that are off by the same amount back each other up, so that's tried as well as any
    // sizes.
    ids = rng.sample(truth.keys(), rng.between(2, truth.size))
    var odd = draw_shelf(edit rng, ids, truth, error: if rng.chance(0.5) { 0 } else { 6 })
    offset = rng.between(-6, 6)
    for id in ids[..rng.between(1, ids.size)] { odd[id] = UkSize(odd[id] + offset) }

    found = groups(links.between_models(agreeing + [odd]))
    for from in truth.keys() {
      for to in truth.keys() {
        if from < to and agreeing.count(shelf => shelf.has(from) and shelf.has(to)) >= 3 {
          expect drawn_gap(found, from, to) == truth[to] - truth[from]
        }
      }
    }
  }
}

test "where two parts meet at one model, each is drawn just as it would be alone" (seed: u32) {
  var rng = random.new(seed)
  for _ in 0..10 {
    truth = draw_models(edit rng, rng.between(4, 14))
    (ids, joint) = (truth.keys(), rng.between(1, truth.size - 2))
    near = Map.of(ids[..joint + 1], id => (id, truth[id]))
    far = Map.of(ids[joint..], id => (id, truth[id]))
    parts = [draw_club(edit rng, near, error: 1), draw_club(edit rng, far, error: 4)]
    together = groups(links.between_models(parts[0] + parts[1]))
    for part in parts {
      own_links = links.between_models(part)
      alone = groups(own_links)
      for link in own_links {
        expect drawn_gap(together, link.from, link.to) == drawn_gap(alone, link.from, link.to)
      }
    }
  }
}

// Fifty members have two to six pairs each, and a quarter of their fits are ½ off. The first model
// is the most worn, and the tenth has about a tenth as many runners.
fn draw_likely_club(edit rng: Rng, truth: Map<Text, Int>) -> List<Shelf> {
  (ids, popularity) = (truth.keys(), List.filled_by(truth.size, rank => 1.0 / F64(rank + 1)))
  var club = List<Shelf>()
  for _ in 0..50 {
    pairs = rng.between(2, 6)
    var shelf = Shelf()
    while shelf.size < pairs {
      id = ids[rng.weighted(popularity) else panic("there are no models")]
      error = if rng.chance(0.75) { 0 } else if rng.chance(0.5) { 1 } else { -1 }
      shelf[id] = UkSize(18 + truth[id] + error)
    }

    club.push(shelf)
  }

  club
}

test "in likely clubs, two models are drawn their true distance apart two times in three" {
  set_time_limit(120s)
  var rng = random.new(1), right = 0, pairs = 0
  for _ in 0..200 {
    truth = draw_models(edit rng, 40)
    for group in groups(links.between_models(draw_likely_club(edit rng, truth))) {
      errors = group.map((id, lean) => lean - truth[id])
      right += errors.sum(error => errors.count(it => it == error) - 1)
      pairs += group.size * (group.size - 1)
    }
  }

  expect 3 * right >= 2 * pairs
}
