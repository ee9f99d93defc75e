test "the median of an odd count is the middle one, however wild the others are" {
  expect median([3]) == 3
  expect median([20, 0, 1]) == 1
  expect median([-1, 9, -1, -30, 0]) == -1
}

test "the median of an even count is between the middle two, and rounds toward zero" {
  expect median([3, 1]) == 2 and median([9, 2, 1, 0]) == 1
  expect median([0, 1]) == 0 and median([0, -1]) == 0
  expect median([-1, -2]) == -1 and median([-1, 1]) == 0
}

test "no more than half are on either side of the median" (first: i8, others: List<i8>) {
  values = others.map(it => Int(it)) + [Int(first)]
  middle = median(values)
  expect 2 * values.count(it => it < middle) <= values.size
  expect 2 * values.count(it => it > middle) <= values.size
}
