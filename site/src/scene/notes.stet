// What's written over the cliff to help the player: tallies, pencil, warnings and hints.
import browser
import ../blowholes { badge }
import ../rules/chart { Mark }
import ../rules/grid { Cell }
import ../rules/report { Line }
import ../words { tally }
import ./lettering { Lettering }
import ./marks { center_of, trace_square }
import ./motion { Motion }
import ./outline { Point }
import ./pen { Pen, disc, plate, polygon, stroke_through }
import ./picture { Picture }

pub fn paint_notes(pen: Pen, picture: Picture, motion: Motion, rem: F64) {
  tide = picture.tide_at(motion.level)
  for index, blowhole in picture.cave.blowholes {
    paint_tally(pen, blowhole.cell, picture.report.line(index, tide), rem)
  }

  for note in picture.notes() {
    match note.symbol {
      :pencil => paint_pencil(pen, note.cell, rem)
      :guess => paint_guess(pen, note.cell)
      :cut_off => paint_cut_off(pen, note.cell)
      :ring => paint_ring(pen, note.cell, motion.seconds)
      :small_mark(mark) => paint_small_mark(pen, note.cell, mark)
      :bubble(blowhole) => paint_bubble(pen, note.cell, badge(blowhole).color)
    }
  }
}

// How much of a reading is settled, written inside its blowhole.
fn paint_tally(pen: Pen, cell: Cell, line: Line, rem: F64) {
  center = center_of(cell)
  color: Str = if line.gauge.is_flagged() { "#ff8f7d" } else { "white" }
  text = tally(line)
  size = max(0.25, 0.62 * rem)
  plate(
    pen,
    center.x,
    center.y,
    size * (0.62 * F64(text.size) + 0.4),
    size * 1.4,
    "rgb(20 24 48 / 0.7)",
  )
  Lettering.write(pen, text, center.x, center.y, size, color)
}

// Pale hatching, as if the paper were only half rubbed away. It never gets too fine to see.
fn paint_pencil(pen: Pen, cell: Cell, rem: F64) {
  Point { x, y } = center_of(cell)
  pen.save()
  trace_square(pen, cell, 0.84)
  pen.clip(:nonzero)
  pen.stroke_style = "#fdf6e6"
  pen.line_width = max(0.04, 0.085 * rem)
  for shift in [-0.6, -0.2, 0.2, 0.6] {
    stroke_through(pen, [
      Point { x: x + shift - 0.5, y: y + 0.5 },
      Point { x: x + shift + 0.5, y: y - 0.5 },
    ])
  }

  pen.restore()
}

// A diamond, with a dark edge to part it from the hatching.
fn paint_guess(pen: Pen, cell: Cell) {
  Point { x, y } = center_of(cell)
  for (color, reach) in [("#14283c", 0.3), ("white", 0.24)] {
    corners = [(0.0, -reach), (reach, 0.0), (0.0, reach), (-reach, 0.0)]
    pen.fill_style = color
    pen.fill(
      polygon(corners.map(((across, down)) => Point { x: x + across, y: y + down })),
      :nonzero,
    )
  }
}

fn paint_cut_off(pen: Pen, cell: Cell) {
  center = center_of(cell)
  pen.fill_style = "#e5392b"
  disc(pen, center.x + 0.3, center.y + 0.3, 0.17)
  Lettering.write(pen, "!", center.x + 0.3, center.y + 0.3, 0.27, "white")
}

// A bubble, in a cell that a blowhole's air might reach.
fn paint_bubble(pen: Pen, cell: Cell, color: Str) {
  center = center_of(cell)
  pen.fill_style = "#14283c"
  disc(pen, center.x, center.y, 0.15)
  pen.fill_style = color
  disc(pen, center.x, center.y, 0.12)
}

fn paint_ring(pen: Pen, cell: Cell, seconds: F64) {
  trace_square(pen, cell, 0.94 + 0.05 * (seconds * 4.0).sin())
  for (color, width) in [("#14283c", 0.17), ("#ffd21f", 0.1)] {
    pen.stroke_style = color
    pen.line_width = width
    pen.stroke()
  }
}

// This is for a cell that a wrong guess would force.
fn paint_small_mark(pen: Pen, cell: Cell, mark: Mark) {
  if mark == :hollow {
    center = center_of(cell)
    pen.fill_style = "#1c2140"
    disc(pen, center.x, center.y, 0.26)
  } else {
    pen.fill_style = "#9e6140"
    trace_square(pen, cell, 0.5)
    pen.fill()
  }
}
