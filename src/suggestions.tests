import ../share/sizes { ShoeSize }
import ./helpers/shelves { Shoe, Worn, links_of, shelf_of }

// B takes a half size more than A, and C a size more than B. D and E are only linked to each other.
const club: List<Worn> = [[(:a, 16), (:b, 17)], [(:b, 22), (:c, 24)], [(:d, 20), (:e, 20)]]

fn sizes_for(worn: Worn) -> List<(Text, ShoeSize?)> {
  for_shelf(shelf_of(worn), none, links_of(club))
    .map((id, suggestion) => (id, sizes.in_each_scale(suggestion.uk_size, none).uk))
}

test "differences are added in one direction, and taken away in the other" {
  expect sizes_for([(:a, 18)]) == [("b", 19), ("c", 21)]
  expect sizes_for([(:c, 18)]) == [("b", 16), ("a", 15)]
}

test "there's no suggestion without a pair that's linked to something" {
  expect sizes_for([]).is_empty() and sizes_for([(:f, 18)]).is_empty()
}

test "a chain that runs off the scale gives no size" {
  expect sizes_for([(:a, 35)]) == [("b", 36), ("c", none)]
  expect sizes_for([(:c, 4)]) == [("b", 2), ("a", none)]
}

test "of two pairs that are equally near, the one with more runners behind it decides the size" {
  (up_from_a, down_from_b): (Worn, Worn) = ([(:a, 16), (:c, 18)], [(:b, 16), (:c, 15)])
  (via_a, via_b, size) = each((2, 1, 22), (1, 2, 19))
  links = links_of(List.filled(via_a, up_from_a) + List.filled(via_b, down_from_b))
  expect for_shelf(shelf_of([(:a, 20), (:b, 20)]), none, links)["c"].uk_size == size
}

fn routes(own: Worn, members: [Worn], best_fit: Shoe? = none) -> List<Text> {
  for_shelf(shelf_of(own), best_fit.map(it => Text(it.name)), links_of(members))
    .map((_, it) => it.chain.start + it.chain.links.map(link => link.to).join(""))
    .sorted()
}

test "the same reports give the same chains, whatever order they came in" (
  own: Worn,
  members: List<Worn>,
  best_fit: Shoe?,
) {
  backward = members.reversed().map(worn => worn.reversed())
  expect routes(own, members) == routes(own.reversed(), backward)
  expect routes(own, members, best_fit) == routes(own.reversed(), backward, best_fit)
}

// This many members, who each take the same size in both models.
fn linking(count: Size, one: Shoe, other: Shoe) -> List<Worn> {
  worn: Worn = [(one, 18), (other, 18)]
  List.filled(count, worn)
}

test "of the chains from the best fit, the one with the stronger weakest link wins" {
  (via_c, via_d, route) = each((2, 1, "ace"), (1, 2, "ade"))
  members = linking(via_c, :a, :c)
    + linking(via_d, :a, :d)
    + linking(9, :b, :c)
    + linking(9, :c, :e)
    + linking(9, :d, :e)
  own: Worn = [(:a, 18), (:b, 18)]
  expect routes(own, members).has("bce") and routes(own, members, :a).has(route)
}

test "a best fit never makes a chain longer, or takes a suggestion away" (
  own: Worn,
  members: List<Worn>,
  best_fit: Shoe,
) {
  (shelf, links) = (shelf_of(own), links_of(members))
  expect for_shelf(shelf, best_fit.name, links).map((id, it) => (id, it.chain.links.size))
    == for_shelf(shelf, none, links).map((id, it) => (id, it.chain.links.size))
}
