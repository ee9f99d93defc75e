// The median of some numbers of half sizes.

// With an even count it's halfway between the middle two. A quarter size is rounded toward zero, so
// that a difference is the same whichever model it's measured from.
pub fn median(values: [Int]) -> Int {
  require not values.is_empty()
  spec in_order = values.sorted()
  spec middle_two = in_order[(values.size - 1) / 2] + in_order[values.size / 2]
  claim (middle_two - 2 * result).abs() <= 1 and (2 * result).abs() <= middle_two.abs()

  // It's never more extreme than anything that was reported.
  claim any low in values { low <= result }
  claim any high in values { result <= high }

  sorted = values.sorted()
  middle = sorted.size / 2
  if sorted.size % 2 == 1 { sorted[middle] } else { (sorted[middle - 1] + sorted[middle]) / 2 }
}

// Measuring every difference from the other end only changes the median's sign.
pub proof fn is_mirrored(values: [Int], opposites: [Int]) {
  require not values.is_empty() and is_permutation(opposites, values.map(value => -value))
  claim median(opposites) == -median(values)

  spec up = values.sorted()
  spec down = up.reversed().map(value => -value)
  permutation_map(up.reversed(), values, value => -value)
  prove is_permutation(down, opposites)
  permutation_sorted(opposites.sorted(), down, (a, b) => a < b)
}
