// What it means for two cells to connect, and the flood fill that finds the cells that do.
import ./grid { Cell, Cells, around, cell_count, is_within, set_of, size_of, touch }

part proofs/flood

// Whether a walk of at most `steps` steps leads from one cell to the other, on open cells only.
pub spec fn has_walk(open: Cells, from: Cell, to: Cell, steps: Int) -> Bool {
  decreases max(steps, 0)

  if not open[from] or not open[to] { return false }
  if to == from { return true }
  steps > 0 and any last: Cell { touch(last, to) and has_walk(open, from, last, steps - 1) }
}

// A number of steps, with no upper limit.
pub spec data Steps { count: Int }

// This is what "connected" means in every rule: there's a walk of some length.
pub spec fn connects(open: Cells, from: Cell, to: Cell) -> Bool {
  any steps: Steps { has_walk(open, from, to, steps.count) }
}

// The open cells that connect to `start`.
pub fn flood(open: Cells, start: Cell) -> Cells {
  claim every cell: Cell { result[cell] == connects(open, start, cell) }
  claim never panics
  claim terminates

  var reached = [false; cell_count]
  if not open[start] { return reached }
  reached[start] = true
  var frontier: List<Cell> = [start]
  while not frontier.is_empty() {
    invariant frontier.size <= size_of(reached)
    invariant every cell: Cell {
      if reached[cell] { connects(open, start, cell) }
    }

    // Once the frontier is empty, this says that there's no way out of what has been reached.
    invariant every cell: Cell {
      if reached[cell] { frontier.has(cell) or is_explored(open, reached, cell) }
    }

    decreases frontier.size - size_of(reached) + cell_count

    from = frontier.pop() else break
    spec work_left = frontier.size - size_of(reached)
    neighbors = around(from)
    for at, next in neighbors {
      invariant reached[start] and reached[from] and every cell in frontier { reached[cell] }

      invariant every cell: Cell {
        if reached[cell] {
          cell == from or frontier.has(cell) or is_explored(open, reached, cell)
        }
      }

      invariant frontier.size - size_of(reached) == work_left
      invariant every i in 0..at {
        if open[neighbors[i]] { reached[neighbors[i]] }
      }

      if open[next] and not reached[next] {
        proof step_connects(open, start, from, next)
        reached[next] = true
        frontier.push(next)
      }
    }
  }

  prove every cell: Cell {
    every steps: Steps {
      if has_walk(open, start, cell, steps.count) { reached[cell] }
    }
  } by {
    walk_stays_inside(open, reached, start, cell, steps.count)
  }

  reached
}

// Opening more cells never breaks a connection.
pub proof fn more_open_connects(open: Cells, wider: Cells, from: Cell) {
  require is_within(open, wider)
  claim every to: Cell {
    if connects(open, from, to) { connects(wider, from, to) }
  }

  prove every to: Cell {
    every steps: Steps {
      if has_walk(open, from, to, steps.count) { connects(wider, from, to) }
    }
  } by {
    more_open_walks(open, wider, from, to, steps.count)
  }
}

// A set that has one end of a connection has the other too, unless there's a way out of it.
pub proof fn stays_inside(open: Cells, inside: Cells, from: Cell) {
  require inside[from]
  require every cell: Cell {
    every next: Cell {
      if inside[cell] and open[cell] and touch(cell, next) and open[next] { inside[next] }
    }
  }

  claim every to: Cell {
    if connects(open, from, to) { inside[to] }
  }

  spec both = set_of(cell => inside[cell] and open[cell])
  if open[from] {
    prove every to: Cell {
      every steps: Steps {
        if has_walk(open, from, to, steps.count) { both[to] }
      }
    } by {
      walk_stays_inside(open, both, from, to, steps.count)
    }
  }
}

pub proof fn flood_is_closed(open: Cells, from: Cell) {
  claim flood(open, from)[from] == open[from] and is_within(flood(open, from), open)
  claim every cell: Cell {
    every next: Cell {
      if flood(open, from)[cell] and touch(cell, next) and open[next] { flood(open, from)[next] }
    }
  }

  prove every cell: Cell {
    every next: Cell {
      if connects(open, from, cell) and touch(cell, next) and open[next] {
        connects(open, from, next)
      }
    }
  } by {
    step_connects(open, from, cell, next)
  }
}

// It makes no difference where a flood starts, within what it reaches.
pub proof fn floods_agree(open: Cells, first: Cell, second: Cell) {
  require connects(open, first, second)
  claim flood(open, first) == flood(open, second)

  flood_is_closed(open, second)
  stays_inside(open, flood(open, first), second)
  if not flood(open, second)[first] {
    stays_inside(open, set_of(cell => not flood(open, second)[cell]), first)
  } else {
    stays_inside(open, flood(open, second), first)
  }
}
