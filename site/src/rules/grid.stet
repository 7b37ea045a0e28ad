// The grid that every cave is laid out on, and sets of its cells.

pub const columns = 16
pub const rows = 12
pub const cell_count = columns * rows

// Cells are numbered row by row, from the top left.
pub type Cell = Int where 0 <= it < cell_count

// A set of cells, as one flag for each.
pub type Cells = [Bool; cell_count]

pub fn cell_at(column: Int, row: Int) -> Cell? {
  claim (result is not none) == (0 <= column < columns and 0 <= row < rows)
  claim if result is some(cell) { column_of(cell) == column and row_of(cell) == row }

  if not (0 <= column < columns and 0 <= row < rows) { return none }
  row * columns + column
}

pub fn column_of(cell: Cell) -> Int { cell % columns }
pub fn row_of(cell: Cell) -> Int { cell / columns }

pub fn distance(a: Cell, b: Cell) -> Int {
  (column_of(a) - column_of(b)).abs() + (row_of(a) - row_of(b)).abs()
}

// Two cells touch if they share a side. A corner isn't enough.
pub spec fn touch(a: Cell, b: Cell) -> Bool {
  (column_of(a) - column_of(b)).abs() + (row_of(a) - row_of(b)).abs() == 1
}

// The four cells around this one. Past an edge of the grid, the cell itself stands in.
pub fn around(cell: Cell) -> [Cell; 4] {
  claim every other: Cell {
    if touch(cell, other) { result.has(other) }
  }

  claim every other in result { other == cell or touch(cell, other) }

  [
    if row_of(cell) > 0 { cell - columns } else { cell },
    if column_of(cell) > 0 { cell - 1 } else { cell },
    if column_of(cell) < columns - 1 { cell + 1 } else { cell },
    if row_of(cell) < rows - 1 { cell + columns } else { cell },
  ]
}

// The set of the cells that pass a test.
pub fn cells_where(test: pure fn(Cell) -> Bool) -> Cells {
  claim every cell: Cell { result[cell] == test(cell) }

  var cells = [false; cell_count]
  for cell in 0..cell_count { cells[cell] = test(cell) }
  cells
}

pub fn members(cells: Cells) -> List<Cell> {
  claim every cell: Cell { result.has(cell) == cells[cell] }
  claim every later in 0..result.size {
    every earlier in 0..later { result[earlier] < result[later] }
  }

  var found = List<Cell>()
  for cell in 0..cell_count {
    if cells[cell] { found.push(cell) }
  }

  found
}

pub fn size_of(cells: Cells) -> Int { cells.count(is_in => is_in) }

pub spec fn is_within(part: Cells, whole: Cells) -> Bool {
  every cell: Cell {
    if part[cell] { whole[cell] }
  }
}

pub proof fn part_is_no_larger(part: Cells, whole: Cells) {
  require is_within(part, whole)
  claim size_of(part) <= size_of(whole)
}

pub proof fn parts_add_up(first: Cells, second: Cells, whole: Cells) {
  require is_within(first, whole) and is_within(second, whole)
  require every cell: Cell { not (first[cell] and second[cell]) }
  claim size_of(first) + size_of(second) <= size_of(whole)
}

pub proof fn part_is_smaller(part: Cells, whole: Cells, extra: Cell) {
  require is_within(part, whole) and whole[extra] and not part[extra]
  claim size_of(part) < size_of(whole)
}

// This is `cells_where` for proofs, whose tests may be spec functions.
pub spec fn set_of(test: fn(Cell) -> Bool) -> Cells {
  claim every cell: Cell { result[cell] == test(cell) }

  var cells = [false; cell_count]
  for cell in 0..cell_count { cells[cell] = test(cell) }
  cells
}
