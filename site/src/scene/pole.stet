// The tide pole that stands in the sea, its float, and the lines that it rules across the cliff.
import browser
import ../rules/cave { Plan, Tide }
import ./lettering { Lettering }
import ./cliff { sea_bed }
import ./outline { Point }
import ./pen { Frame, Pen, plate, stroke_through }

// The pole stands in the middle of a lane, which the slider fills. views/board.stet hands the
// public measurements to the style sheets, so that what's pressed lies over what's drawn.

// These are in cells.
pub const lane_gap = 0.42  // This is between the lane and the board.
pub const pole_rise = 0.5  // This is from high tide's line up to the pole's tip.

// These are in rems.
pub const lane_width = 3.5  // This has to be more than the float's width and its height.
pub const pole_tip = 1.0    // This is the tip's length.
const pole_width = 0.4
const float_width = 3.3
const float_height = 2.3

fn pole_x(frame: Frame) -> F64 { -lane_gap - lane_width / 2.0 * frame.rem }

pub fn paint_pole(pen: Pen, plan: Plan, frame: Frame, tide: Tide, dusk: F64) {
  x = pole_x(frame)

  // A line's round end reaches half its width past its last point.
  tip = (pole_tip - pole_width / 2.0) * frame.rem
  top = Point { x, y: F64(plan.waterlines.high) - pole_rise - tip }
  pen.stroke_style = "#2a3346"
  pen.line_width = pole_width * frame.rem
  stroke_through(pen, [top, Point { x, y: sea_bed(plan, x) }])
  for stop in Tide.all {
    if stop == tide { continue }
    y = F64(plan.waterlines.at(stop))
    pen.global_alpha = 1.0 - dusk
    paint_tide_line(pen, Point { x, y }, Point { x: F64(plan.width) + 0.2, y }, frame.rem)
    pen.global_alpha = 1
    plate(pen, x, y, 3.0 * frame.rem, 1.25 * frame.rem, "#fdf6e6")
    Lettering.write(pen, stop.title, x, y, 0.7 * frame.rem, "#14283c")
  }
}

fn paint_tide_line(pen: Pen, from: Point, to: Point, rem: F64) {
  pen.set_line_dash([0.35 * rem, 0.45 * rem])
  for (color, width) in [("#0d3b5c", 0.24), ("#9fe8f7", 0.12)] {
    pen.stroke_style = color
    pen.line_width = width * rem
    stroke_through(pen, [from, to])
  }

  pen.set_line_dash([])
}

// Whether the float covers a point that's so many rems from its middle. Its ends are round.
pub fn float_covers(across: F64, down: F64) -> Bool {
  radius = float_height / 2.0
  max(across.abs() - (float_width / 2.0 - radius), 0.0).hypot(down) <= radius
}

// The float is the slider's handle, so it has an arrow for each way that it can go.
pub fn paint_float(pen: Pen, frame: Frame, tide: Tide, level: F64) {
  (x, rem) = (pole_x(frame), frame.rem)
  plate(pen, x, level, float_width * rem, float_height * rem, "#fff6e8")
  plate(pen, x, level, 3.05 * rem, 2.05 * rem, "#cf3f22")
  Lettering.write(pen, tide.title, x, level, 0.7 * rem, "white")
  pen.stroke_style = "white"
  pen.line_width = 0.1 * rem
  for (way, is_open) in [(-1.0, tide != :high), (1.0, tide != :low)] {
    if not is_open { continue }
    y = level + way * 0.58 * rem
    tip = Point { x, y: y + way * 0.22 * rem }
    stroke_through(pen, [Point { x: x - 0.26 * rem, y }, tip, Point { x: x + 0.26 * rem, y }])
  }
}
