// What's written over the cliff to help the player: tallies, warnings and hints.
import browser
import ../blowholes { badge }
import ../rules/chart { Mark }
import ../rules/grid { Cell }
import ../rules/report { Line }
import ../words { tally }
import ./lettering { Lettering }
import ./marks { center_of, trace_square }
import ./motion { Motion }
import ./pen { Pen, disc, plate }
import ./picture { Picture }

pub fn paint_notes(pen: Pen, picture: Picture, motion: Motion, rem: F64) {
  tide = picture.tide_at(motion.level)
  for index, blowhole in picture.cave.blowholes {
    paint_tally(pen, blowhole.cell, picture.report.line(index, tide), rem)
  }

  for note in picture.notes() {
    match note.symbol {
      :cut_off => paint_stranded(pen, note.cell)
      :ring => paint_ring(pen, note.cell, motion.seconds)
      :small(mark) => paint_supposed(pen, note.cell, mark)
      :bubble(blowhole) => paint_bubble(pen, note.cell, badge(blowhole).color)
    }
  }
}

// How much of a reading is settled, written inside its blowhole.
fn paint_tally(pen: Pen, cell: Cell, line: Line, rem: F64) {
  center = center_of(cell)
  color: Str = if line.gauge.is_flagged() { "#ff8f7d" } else { "white" }
  text = tally(line)
  size = max(0.25, 0.62 * rem)
  plate(
    pen,
    center.x,
    center.y,
    size * (0.62 * F64(text.size) + 0.4),
    size * 1.4,
    "rgb(20 24 48 / 0.7)",
  )
  Lettering.write(pen, text, center.x, center.y, size, color)
}

fn paint_stranded(pen: Pen, cell: Cell) {
  center = center_of(cell)
  pen.fill_style = "#e5392b"
  disc(pen, center.x + 0.3, center.y + 0.3, 0.17)
  Lettering.write(pen, "!", center.x + 0.3, center.y + 0.3, 0.27, "white")
}

// A bubble, in a cell that a blowhole's air might reach.
fn paint_bubble(pen: Pen, cell: Cell, color: Str) {
  center = center_of(cell)
  pen.fill_style = "#14283c"
  disc(pen, center.x, center.y, 0.15)
  pen.fill_style = color
  disc(pen, center.x, center.y, 0.12)
}

fn paint_ring(pen: Pen, cell: Cell, seconds: F64) {
  trace_square(pen, cell, 0.94 + 0.05 * (seconds * 4.0).sin())
  for (color, width) in [("#14283c", 0.17), ("#ffd21f", 0.1)] {
    pen.stroke_style = color
    pen.line_width = width
    pen.stroke()
  }
}

// A small mark, for a cell that a wrong guess would force.
fn paint_supposed(pen: Pen, cell: Cell, mark: Mark) {
  if mark == :hollow {
    center = center_of(cell)
    pen.fill_style = "#1c2140"
    disc(pen, center.x, center.y, 0.26)
  } else {
    pen.fill_style = "#9e6140"
    trace_square(pen, cell, 0.5)
    pen.fill()
  }
}
