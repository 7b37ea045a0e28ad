part of flood

// The flood has reached every open cell that touches this one.
spec fn is_explored(open: Cells, reached: Cells, cell: Cell) -> Bool {
  every next: Cell {
    if touch(cell, next) and open[next] { reached[next] }
  }
}

proof fn walk_connects(open: Cells, from: Cell, to: Cell, steps: Steps) {
  require has_walk(open, from, to, steps.count)
  claim connects(open, from, to)
}

proof fn step_connects(open: Cells, from: Cell, last: Cell, to: Cell) {
  require connects(open, from, last) and touch(last, to) and open[to]
  claim connects(open, from, to)

  prove every steps: Steps {
    if has_walk(open, from, last, steps.count) { connects(open, from, to) }
  } by {
    prove has_walk(open, from, last, max(steps.count, 0))
    walk_connects(open, from, to, Steps { count: max(steps.count, 0) + 1 })
  }
}

// No walk can leave a set of cells that are all explored.
proof fn walk_stays_inside(open: Cells, reached: Cells, from: Cell, to: Cell, steps: Int) {
  require reached[from] and every cell: Cell {
    if reached[cell] { is_explored(open, reached, cell) }
  }

  claim if has_walk(open, from, to, steps) { reached[to] }
  decreases max(steps, 0)

  if steps > 0 {
    prove every last: Cell {
      if has_walk(open, from, last, steps - 1) { reached[last] }
    } by {
      walk_stays_inside(open, reached, from, last, steps - 1)
    }
  }
}

proof fn more_open_walks(open: Cells, wider: Cells, from: Cell, to: Cell, steps: Int) {
  require is_within(open, wider)
  claim if has_walk(open, from, to, steps) { has_walk(wider, from, to, steps) }
  decreases max(steps, 0)

  if steps > 0 {
    prove every last: Cell {
      if has_walk(open, from, last, steps - 1) { has_walk(wider, from, last, steps - 1) }
    } by {
      more_open_walks(open, wider, from, last, steps - 1)
    }
  }
}
