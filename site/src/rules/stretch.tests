import ./helpers { between, exactly }

test "everyone gets what they want when that fits" {
  expect stretch([between(1, 4, 9), between(2, 3, 5)], 7) == [4, 3]
  expect stretch([], 0).is_empty()
}

test "shares move in proportion to what's wanted" {
  asks = [between(1, 10, 30), between(1, 5, 30)]
  expect stretch(asks, 21) == [14, 7]
  expect stretch(asks, 9) == [6, 3]
}

test "a share stops at the end of its range, and the others move further" {
  asks = [between(9, 10, 11), between(1, 5, 30), exactly(2)]
  expect stretch(asks, 23) == [11, 10, 2]
  expect stretch(asks, 12) == [9, 1, 2]
}

test "on a tie, the earlier household keeps what it wants" {
  asks = [between(1, 4, 9), between(1, 4, 9)]
  expect stretch(asks, 9) == [4, 5]
  expect stretch(asks, 7) == [4, 3]
}

test "an offer to help is only taken up once everyone else is at their most" {
  asks = [between(0, 0, 5), between(1, 1, 6)]
  expect stretch(asks, 6) == [0, 6]
  expect stretch(asks, 8) == [2, 6]
}
