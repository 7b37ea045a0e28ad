import ./grid { cells_where, columns }

fn flooded(open: [Int], start: Cell) -> Int {
  size_of(flood(cells_where(cell => open.has(cell)), start))
}

test "a flood follows a passage round its bends" {
  expect flooded([0, 1, 1 + columns, 1 + 2 * columns, 2 * columns, 5], 0) == 5
}

test "a flood doesn't cross a corner" { expect flooded([0, 1 + columns], 0) == 1 }

test "a flood doesn't wrap from the end of a row to the start of the next" {
  expect flooded([columns - 1, columns], columns) == 1
  expect flooded([columns - 1, columns], columns - 1) == 1
}

test "a flood from a closed cell reaches nothing" { expect flooded([1, 2], 0) == 0 }
