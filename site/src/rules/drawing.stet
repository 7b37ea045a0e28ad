// Caves are written as small drawings, with one character for each cell:
//
//     #  hidden rock        @  given rock, with a fossil
//     .  a hidden hollow    *  a given hollow, with glow-worms
//     ^  a blowhole         a space is the sky
//
// The last row is the cliff's foot, which is just under water at low tide and is always given. The
// open sea runs beneath it, and isn't drawn. Each blowhole is above high tide, in its own column.
import ./cave { Cave, Plan, Waterlines, all_reach_sea }
import ./grid { Cell, Cells, cell_at, cell_count, column_of, columns, row_of, rows, set_of }

part proofs/drawing

// Returns none if the drawing is malformed, or if one of its hollows is cut off from the sea.
pub fn read_cave(drawing: [Str], high: Int, middle: Int) -> Cave? {
  claim if result is some(cave) {
    depicts(drawing, cave.plan)
      and cave.plan.waterlines == Waterlines { high, middle, low: drawing.size - 1 }
  }

  claim (result is not none)
    == (is_well_drawn(drawing, high, middle)
      and all_reach_sea(drawn_hollows(drawing), drawing.size * columns))

  width = (try drawing.first()).size
  foot = drawing.size - 1
  if not 0 < high < middle < foot < rows - 1 { return none }
  if drawing.any(line => line.size != width) { return none }

  var plan = Plan {
    width,
    waterlines: Waterlines { high, middle, low: foot },
    cliff: [false; cell_count],
    hollows: [false; cell_count],
    given: [true; cell_count],
    blowholes: [],
    sea: try cell_at(0, foot + 1),
  }

  spec empty = plan
  for column in 0..width {
    invariant column <= columns and is_read_up_to(drawing, plan, column, 0)
    invariant has_frame(plan, empty, sea_width: column)

    plan.hollows[try cell_at(column, foot + 1)] = true
    for row, line in drawing {
      invariant is_read_up_to(drawing, plan, column, row)
      invariant has_frame(plan, empty, sea_width: column + 1)

      cell = try cell_at(column, row)
      symbol = line[column]
      if not " #@.*^".has(symbol) { return none }
      plan.cliff[cell] = symbol != ' '
      plan.hollows[cell] = symbol is '.' | '*' | '^'
      plan.given[cell] = row == foot or symbol is not ('#' | '.')
      if symbol == '^' { plan.blowholes.push(cell) }
    }
  }

  Cave.from(plan)
}

// The sky goes on past the drawing's edges.
spec fn symbol_at(drawing: [Str], cell: Cell) -> u8 {
  line = drawing.get(row_of(cell)) else return ' '
  line.bytes.get(column_of(cell)) else ' '
}

spec fn drawn_hollows(drawing: [Str]) -> Cells {
  set_of(
    cell => symbol_at(drawing, cell) is '.' | '*' | '^'
      or (row_of(cell) == drawing.size > 0 and column_of(cell) < drawing[0].size)
  )
}

// The plan has just what the drawing shows, cell for cell.
spec fn depicts(drawing: [Str], plan: Plan) -> Bool {
  drawing.size > 0
    and plan.width == drawing[0].size
    and plan.sea == drawing.size * columns
    and plan.hollows == drawn_hollows(drawing)
    and every cell: Cell {
      symbol = symbol_at(drawing, cell)
      plan.cliff[cell] == (symbol != ' ')
        and plan.given[cell]
          == (row_of(cell) == drawing.size - 1 or symbol is ' ' | '@' | '*' | '^')
        and plan.blowholes.has(cell) == (symbol == '^')
    }
}

// It's a rectangle of known symbols that fits the grid, with the sea under it. Each blowhole is
// above high tide, and has a column to itself.
spec fn is_well_drawn(drawing: [Str], high: Int, middle: Int) -> Bool {
  0 < high < middle < drawing.size - 1 < rows - 1
    and 0 < drawing[0].size <= columns
    and (every line in drawing { line.size == drawing[0].size })
    and every cell: Cell {
      symbol = symbol_at(drawing, cell)
      symbol is ' ' | '#' | '@' | '.' | '*' | '^'
        and if symbol == '^' {
          row_of(cell) < high and every other: Cell {
            if symbol_at(drawing, other) == '^' and column_of(other) == column_of(cell) {
              other == cell
            }
          }
        }
    }
}
