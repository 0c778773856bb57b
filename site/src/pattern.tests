test "beads are joined along a vine and at a touch, in both directions" {
  pattern = Pattern([3, 2], [Touch { from: 1, to: 4 }])
  expect pattern.neighbors == [[1], [0, 2, 4], [1], [4], [1, 3]]
}

test "the end of one vine isn't joined to the start of the next" {
  pattern = Pattern([3, 2], [])
  expect not pattern.joins(2, 3)
  expect pattern.beads_of(1) == [3, 4]
}
