// Caves are written as small drawings, with one character for each cell:
//
//     #  hidden rock        @  rock that's shown, by a fossil
//     .  a hidden hollow    *  a hollow that's shown, by glow-worms
//     ^  a blowhole         a space is the sky
//
// The last row is the cliff's foot, which is just under water at low tide and is always shown. The
// open sea runs beneath it, and isn't drawn.
import ./cave { Cave, Plan, Waterlines }
import ./grid { cell_at, cell_count, rows }

// Returns none if the drawing is malformed, or if one of its hollows is cut off from the sea.
pub fn read_cave(drawing: [Str], high: Int, middle: Int) -> Cave? {
  width = (try drawing.first()).size
  foot = drawing.size - 1
  if not 0 < high < middle < foot < rows - 1 { return none }
  if drawing.any(line => line.size != width) { return none }

  var plan = Plan {
    width,
    waterlines: Waterlines { high, middle, low: foot },
    cliff: [false; cell_count],
    hollows: [false; cell_count],
    shown: [true; cell_count],
    blowholes: [],
    sea: try cell_at(0, foot + 1),
  }

  for column in 0..width {
    plan.hollows[try cell_at(column, foot + 1)] = true
    for row, line in drawing {
      cell = try cell_at(column, row)
      symbol = line[column]
      if not " #@.*^".has(symbol) { return none }
      plan.cliff[cell] = symbol != ' '
      plan.hollows[cell] = symbol is '.' | '*' | '^'
      plan.shown[cell] = row == foot or symbol is not ('#' | '.')
      if symbol == '^' { plan.blowholes.push(cell) }
    }
  }

  Cave.from(plan)
}
