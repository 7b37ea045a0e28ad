// The headland: its strata, its turf and the sea bed. None of it changes while a cave is played.
import browser
import ../rules/cave { Plan }
import ../rules/grid { cell_at }
import ./outline { Point, noise }
import ./pen { Frame, Pen, disc, downward, polygon, steps, stroke_through }

// The rock is drawn this much larger than its cells, so that only blowholes break the surface.
pub const crust = 0.34

const strata: List<Text> = ["#a5653f", "#96573a", "#ad7047", "#8c5138", "#9e6140", "#84503b"]

// The first row of rock in a column. Beyond the grid, the nearest column's carries on.
fn top_row(plan: Plan, x: F64) -> F64 {
  column = x.floor().to_int_clamped(0, plan.width - 1)
  var row = 0
  while cell_at(column, row) is some(cell) and not plan.cliff[cell] { row += 1 }
  F64(row)
}

// The height of the ground, which ramps over each step in the skyline and rolls away inland.
pub fn ground(plan: Plan, x: F64) -> F64 {
  nearby =
    steps(0.0, 0.3, 0.05).map(shift => min(top_row(plan, x + shift), top_row(plan, x - shift)))
  highest = nearby.sum() / F64(nearby.size)
  inland = max(x - F64(plan.width), 0.0)
  hills = 0.3 * (1.0 - (inland * 0.62).cos()) + 0.03 * inland
  highest - crust - hills + 0.025 * (x * 5.1).sin()
}

fn turf_line(plan: Plan, frame: Frame) -> List<Point> {
  steps(-0.4, frame.right + 0.5, 0.1).map(x => Point { x, y: ground(plan, x) })
}

pub fn sea_bed(plan: Plan, x: F64) -> F64 {
  F64(plan.waterlines.low)
    + 2.05
    + 0.9 * (1.0 - (min(x, 0.0) * 0.35).exp())
    + 0.08 * (x * 1.7).sin()
}

// Along the sea bed, up the cliff's face and over the top.
pub fn silhouette(plan: Plan, frame: Frame) -> Path2D {
  var points: List<Point> = [Point { x: frame.left - 1.0, y: frame.bottom + 1.0 }]
  for x in steps(frame.left - 1.0, -0.6, 0.3) { points.push(Point { x, y: sea_bed(plan, x) }) }
  for i, y in reverse steps(ground(plan, -0.4) + 0.4, F64(plan.waterlines.low) + 1.8, 0.3) {
    points.push(Point { x: -0.2 - 0.2 * noise(i, plan.width), y })
  }

  points.append(turf_line(plan, frame))
  points.push(Point { x: frame.right + 1.0, y: frame.bottom + 1.0 })
  polygon(points)
}

pub fn paint_cliff(pen: Pen, plan: Plan, frame: Frame) {
  pen.save()
  pen.clip(silhouette(plan, frame), :nonzero)
  paint_strata(pen, frame)
  paint_grit(pen, frame)
  paint_shade(pen, plan, frame)
  pen.restore()
  paint_turf(pen, plan, frame)
}

fn paint_strata(pen: Pen, frame: Frame) {
  for depth in steps(frame.top - 2.0, frame.bottom + 2.0, 0.42) {
    layer = (depth / 0.42).round().to_int_clamped(-5000, 5000)
    var points = steps(frame.left, frame.right, 0.35).map(x => Point {
      x,
      y: depth
        + 0.25 * noise(layer, 1)
        + 0.3 * (x * 0.4 + depth * 0.15).sin()
        + 0.05 * (x * 2.3 + depth * 9.0).sin(),
    })

    points.push(Point { x: frame.right + 1.0, y: depth + 2.0 })
    points.push(Point { x: frame.left - 1.0, y: depth + 2.0 })
    pen.fill_style = strata[layer.floor_mod(strata.size)]
    pen.fill(polygon(points), :nonzero)
  }
}

fn paint_grit(pen: Pen, frame: Frame) {
  for i, x in steps(-1.0, frame.right, 0.5) {
    for j, y in steps(-3.0, frame.bottom, 0.5) {
      pen.fill_style = if noise(j, i) < 0.5 {
        "rgb(40 16 10 / 0.16)"
      } else {
        "rgb(255 224 180 / 0.14)"
      }

      disc(pen, x + noise(i, j + 50) * 0.5, y + noise(i + 50, j) * 0.5, 0.012 + 0.035 * noise(i, j))
    }
  }
}

// The rock outside the puzzle falls into shadow, so that nobody takes it for part of the chart.
fn paint_shade(pen: Pen, plan: Plan, frame: Frame) {
  edge = F64(plan.width)
  inland = pen.create_linear_gradient(edge, 0, edge + 4.0, 0)
  inland.add_color_stop(0, "rgb(30 18 34 / 0)")
  inland.add_color_stop(0.06, "rgb(30 18 34 / 0.36)")
  inland.add_color_stop(1, "rgb(30 18 34 / 0.66)")
  pen.fill_style = inland
  frame.fill(pen)

  foot = F64(plan.waterlines.low)
  pen.fill_style = downward(pen, foot - 0.5, foot + 3.0, [
    "rgb(9 22 38 / 0)",
    "rgb(9 22 38 / 0.6)",
    "rgb(9 22 38 / 0.94)",
  ])
  frame.fill(pen)
}

fn paint_turf(pen: Pen, plan: Plan, frame: Frame) {
  line = turf_line(plan, frame)
  pen.stroke_style = "#3f6b3f"
  pen.line_width = 0.2
  stroke_through(pen, line.map(point => Point { ..point, y: point.y + 0.06 }))
  pen.stroke_style = "#7fb156"
  pen.line_width = 0.13
  stroke_through(pen, line)

  pen.line_width = 0.03
  for i, root in line {
    tip = Point { x: root.x + 0.12 * noise(i, 3) - 0.02, y: root.y - 0.06 - 0.14 * noise(i, 4) }
    stroke_through(pen, [root, tip])
    if noise(i, 5) < 0.13 {
      pen.fill_style = if noise(i, 6) < 0.6 { "#f6a8c6" } else { "#fff6dc" }
      disc(pen, tip.x, tip.y, 0.04)
    }
  }
}

// Darkens the cliff for the evening. The pen has to be clipped to it.
pub fn paint_nightfall(pen: Pen, frame: Frame, dusk: F64) {
  pen.fill_style = "rgb(34 18 66 / {0.5 * dusk})"
  frame.fill(pen)
}
