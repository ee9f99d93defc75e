import ./links { Worn, links_of, shelf_of }

// B takes a half size more than A, and C a size more than B. D and E are only linked to each other.
const club: List<Worn> = [[(:a, 16), (:b, 17)], [(:b, 22), (:c, 24)], [(:d, 20), (:e, 20)]]

fn sizes_for(worn: Worn) -> List<(Text, ShoeSize?)> {
  for_shelf(shelf_of(worn), links_of(club)).map((id, suggestion) => (id, suggestion.size))
}

test "differences are added in one direction, and taken away in the other" {
  expect sizes_for([(:a, 18)]) == [("b", 19), ("c", 21)]
  expect sizes_for([(:c, 18)]) == [("b", 16), ("a", 15)]
}

test "there's no suggestion without a pair that's linked to something" {
  expect sizes_for([]).is_empty() and sizes_for([(:f, 18)]).is_empty()
}

test "a chain that runs off the scale gives no size" {
  expect sizes_for([(:a, 35)]) == [("b", 36), ("c", none)]
  expect sizes_for([(:c, 4)]) == [("b", 2), ("a", none)]
}
