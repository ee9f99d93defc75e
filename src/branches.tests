test "a link that closes a loop is left out, and branches lead away from the lowest number" {
  found = grow(7, [(3, 2), (1, 0), (1, 2), (0, 3), (6, 5), (4, 1)])
  expect found.map(branch => branch.stem) == [0, 1, 2, 4, 5]
  expect found.map(branch => branch.models.map(it => it).sorted().map(it => "{it}").join(" "))
    == ["3", "1 2 3 4", "2 3", "6", "4"]
}
