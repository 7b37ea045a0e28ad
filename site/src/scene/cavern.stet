// The hollows that are on the chart, drawn as a cave that's cut into the cliff.
import browser
import ../rules/cave { Plan }
import ../rules/grid { Cells, column_of, members, row_of }
import ./outline { Point, outlines }
import ./pen { Pen, downward, smooth_loops }

// The shape of the hollows, with a throat up through the turf at each blowhole.
pub fn cavern_shape(plan: Plan, hollows: Cells) -> Path2D {
  var squares = Set.of(members(hollows).map(cell => (column_of(cell), row_of(cell))))

  // The sea's passage goes on out through the cliff's face.
  for column in -2..0 { squares.add((column, row_of(plan.sea))) }
  throats = plan.blowholes.map(cell => throat(F64(column_of(cell)) + 0.5, F64(row_of(cell))))
  smooth_loops(outlines(squares, 0.09) + throats)
}

// This runs clockwise, like a cave's outline, so that the two fill as one shape.
fn throat(x: F64, y: F64) -> List<Point> {
  side = [(0.34, 0.5), (0.3, 0.16), (0.1, 0.02), (0.11, -0.3), (0.2, -0.5), (0.2, -0.9)]
  side.map(((across, down)) => Point { x: x - across, y: y + down })
    + side.reversed().map(((across, down)) => Point { x: x + across, y: y + down })
}

pub fn paint_walls(pen: Pen, plan: Plan, shape: Path2D) {
  pen.stroke_style = "rgb(48 22 20 / 0.35)"
  pen.line_width = 0.22
  pen.stroke(shape)
  pen.stroke_style = "#2b1719"
  pen.line_width = 0.08
  pen.stroke(shape)
  pen.fill_style = downward(pen, 0.0, F64(plan.waterlines.low), ["#232744", "#141a30"])
  pen.fill(shape, :nonzero)
}
