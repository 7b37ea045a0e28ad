// What's drawn on single cells: blank paper, fossils and glow-worms.
import browser
import ../rules/cave { Plan }
import ../rules/grid { Cell, cells_where, column_of, members, row_of }
import ./outline { Point, noise }
import ./pen { Pen, disc, halo, steps, stroke_through }

pub fn center_of(cell: Cell) -> Point {
  Point { x: F64(column_of(cell)) + 0.5, y: F64(row_of(cell)) + 0.5 }
}

// Begins a path round a cell, as a rounded square of this size.
pub fn trace_square(pen: Pen, cell: Cell, size: F64) {
  center = center_of(cell)
  pen.begin_path()
  pen.round_rect(center.x - size / 2.0, center.y - size / 2.0, size, size, size * 0.11)
}

// A cell that's unknown is papered over. `cover` falls from 1 to 0 as the paper is peeled off.
pub fn paint_paper(pen: Pen, cell: Cell, cover: F64) {
  lightness = 84.0 + 3.0 * noise(cell, 7)
  pen.fill_style = "hsl(40 42% {lightness}% / {cover})"
  trace_square(pen, cell, 0.6 + 0.35 * cover)
  pen.fill()
}

// Faint joints let cells be counted in solid rock.
pub fn paint_joints(pen: Pen, plan: Plan, strength: F64) {
  pen.stroke_style = "rgb(40 16 10 / {0.2 * strength})"
  pen.line_width = 0.02
  for cell in members(plan.cliff) {
    trace_square(pen, cell, 1.0)
    pen.stroke()
  }
}

pub fn paint_givens(pen: Pen, plan: Plan, seconds: F64) {
  givens = cells_where(
    cell => plan.cliff[cell] and plan.given[cell] and row_of(cell) < plan.waterlines.low
  )
  for cell in members(givens) {
    if not plan.hollows[cell] {
      paint_fossil(pen, cell)
    } else if not plan.blowholes.has(cell) {
      paint_glow_worms(pen, cell, seconds)
    }
  }
}

// An ammonite.
fn paint_fossil(pen: Pen, cell: Cell) {
  center = center_of(cell)
  tilt = 6.0 * noise(cell, 2)
  pen.stroke_style = "#f3dcb4"
  pen.line_width = 0.035
  stroke_through(pen, steps(0.0, 16.0, 0.25).map(turn => on_spiral(center, turn, tilt)))
  pen.line_width = 0.02
  for turn in steps(7.5, 16.0, 0.5) {
    stroke_through(pen, [on_spiral(center, turn, tilt), on_spiral(center, turn - 6.1, tilt)])
  }
}

fn on_spiral(center: Point, turn: F64, tilt: F64) -> Point {
  radius = 0.042 * (turn * 0.13).exp()
  Point { x: center.x + radius * (turn + tilt).cos(), y: center.y + radius * (turn + tilt).sin() }
}

fn paint_glow_worms(pen: Pen, cell: Cell, seconds: F64) {
  center = center_of(cell)
  for worm in 0..5 {
    x = center.x + 0.12 * F64(worm - 2)
    y = center.y - 0.12 + 0.2 * F64(worm % 2) + 0.16 * noise(cell, worm)
    pen.stroke_style = "rgb(200 255 240 / 0.5)"
    pen.line_width = 0.015
    stroke_through(pen, [Point { x, y: center.y - 0.34 }, Point { x, y }])
    halo(pen, x, y, 0.2, "150 255 230", 0.6 + 0.3 * (seconds * 1.4 + F64(worm * 2 + cell)).sin())
    pen.fill_style = "#effffa"
    disc(pen, x, y, 0.036)
  }
}
