// The hollows that are on the chart, drawn as a cave that's cut into the cliff.
import browser
import ../blowholes { badge }
import ../rules/cave { Plan }
import ../rules/chambers { Chamber }
import ../rules/grid { Cells, column_of, members, row_of }
import ./marks { center_of }
import ./outline { outlines }
import ./pen { Pen, downward, smooth_loops }

// The shape of the hollows, with a throat up through the turf at each blowhole.
pub fn cavern_shape(plan: Plan, hollows: Cells) -> Path2D {
  var squares = Set.of(members(hollows).map(cell => (column_of(cell), row_of(cell))))

  // The sea's passage goes on out through the cliff's face.
  for column in -2..0 { squares.add((column, row_of(plan.sea))) }
  smooth_loops(
    outlines(squares, vents: plan.blowholes.map(cell => (column_of(cell), row_of(cell))))
  )
}

pub fn paint_walls(pen: Pen, plan: Plan, shape: Path2D) {
  pen.stroke_style = "rgb(48 22 20 / 0.35)"
  pen.line_width = 0.22
  pen.stroke(shape)
  pen.stroke_style = "#2b1719"
  pen.line_width = 0.08
  pen.stroke(shape)
  pen.fill_style = downward(pen, 0.0, F64(plan.waterlines.low), ["#232744", "#141a30"])
  pen.fill(shape, :nonzero)
}

// A chamber's walls glow in its blowhole's color, and a shared one runs from each color to the
// next.
pub fn paint_air(pen: Pen, plan: Plan, shape: Path2D, chamber: Chamber, brightness: F64) {
  width = F64(plan.width)
  tint = pen.create_linear_gradient(0, 0, width, 0)
  extent = Path2D()
  for index in chamber.blowholes {
    center = center_of(plan.blowholes[index])
    tint.add_color_stop(center.x / width, badge(index).color)
    extent.rect(center.x - 0.5, center.y - 1.0, 1, 1)
  }

  // A rounded wall strays a little out of its cell.
  for cell in members(chamber.cells) {
    extent.rect(F64(column_of(cell)) - 0.07, F64(row_of(cell)) - 0.07, 1.14, 1.14)
  }

  pen.save()
  pen.clip(extent, :nonzero)
  pen.clip(shape, :nonzero)
  pen.fill_style = tint
  pen.stroke_style = tint
  pen.global_alpha = 0.13 * brightness
  pen.fill(shape, :nonzero)
  for (reach, strength) in [(0.5, 0.06), (0.38, 0.08), (0.27, 0.11), (0.17, 0.16), (0.08, 0.8)] {
    pen.global_alpha = min(strength * brightness, 1.0)
    pen.line_width = reach
    pen.stroke(shape)
  }

  pen.restore()
}
