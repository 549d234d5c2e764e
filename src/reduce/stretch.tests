test "the widest stretches come first, and those of each width cover the whole text" {
  expect widest_first(3).map(stretch => (stretch.start, stretch.end)) == [(0, 1), (1, 2), (2, 3)]
  expect widest_first(5).map(stretch => stretch.end) == [2, 4, 6, 1, 2, 3, 4, 5]
}

test "a long text is only cut so finely" { expect widest_first(1024).size == 2 + 4 + 8 + 16 + 32 }

expect widest_first(1) == [] and side_by_side(0, 0) == []
