fn loop_sizes(squares: [(Int, Int)]) -> List<Int> {
  outlines(Set.of(squares)).map(points => points.size / 3)
}

test "squares that share a side have one outline" {
  expect loop_sizes([(0, 0), (1, 0), (1, 1)]) == [8]
}

test "squares that meet at a corner have one each" { expect loop_sizes([(0, 0), (1, 1)]) == [4, 4] }

test "an island has an outline of its own" {
  expect loop_sizes([(0, 0), (1, 0), (2, 0), (0, 1), (2, 1), (0, 2), (1, 2), (2, 2)]).sorted()
    == [4, 12]
}

test "an outline stays inside its squares" (corners: List<(u8, u8)>) {
  squares = Set.of(corners.map(((column, row)) => (Int(column % 5), Int(row % 5))))
  for points in outlines(squares) {
    for point in points {
      expect squares.has((point.x.to_int_clamped(-1, 9), point.y.to_int_clamped(-1, 9)))
    }
  }
}
