// What every part of the scene draws with.
import browser
import math { tau }
import ./outline { Point }

pub type Pen = CanvasRenderingContext2D

pub const pixels_per_rem = 16.0

// The part of the scene that's in view. `scale` is how many of the canvas's pixels make one cell,
// and `rem` is 16 CSS pixels in cells, for things that shouldn't grow with the board.
pub data Frame { left: F64, top: F64, right: F64, bottom: F64, scale: F64, rem: F64 }

pub fn Frame.width(self) -> F64 { @right - @left }
pub fn Frame.height(self) -> F64 { @bottom - @top }

// Wipes the pen's canvas, sizes it to the frame, and has the pen measure in cells.
pub fn Frame.prepare(self, pen: Pen) {
  width = (@width() * @scale).round().to_int_clamped(1, 16384)
  height = (@height() * @scale).round().to_int_clamped(1, 16384)
  if pen.canvas.width != width { pen.canvas.width = width }
  if pen.canvas.height != height { pen.canvas.height = height }
  pen.set_transform(@scale, 0, 0, @scale, -@left * @scale, -@top * @scale)
  pen.clear_rect(@left, @top, @width(), @height())
  pen.line_cap = :round
  pen.line_join = :round
}

pub fn Frame.fill(self, pen: Pen) { pen.fill_rect(@left, @top, @width(), @height()) }

// A gradient through evenly spaced colors, from one height down to another.
pub fn downward(pen: Pen, top: F64, bottom: F64, colors: [Str]) -> CanvasGradient {
  gradient = pen.create_linear_gradient(0, top, 0, bottom)
  for i, color in colors {
    gradient.add_color_stop(F64(i) / F64(colors.size - 1), color)
  }

  gradient
}

// A color that turns from its daytime red, green and blue to its evening ones.
pub fn mixed(day: [Int; 3], evening: [Int; 3], dusk: F64) -> Text {
  parts = List.filled_by(3, i => (F64(day[i]) + F64(evening[i] - day[i]) * dusk).to_fixed(0))
  "rgb({parts.join(" ")})"
}

pub fn disc(pen: Pen, x: F64, y: F64, radius: F64) {
  pen.begin_path()
  pen.arc(x, y, radius, 0, tau)
  pen.fill()
}

// A bar with round ends, centered on a point.
pub fn plate(pen: Pen, x: F64, y: F64, width: F64, height: F64, color: Str) {
  pen.fill_style = color
  pen.begin_path()
  pen.round_rect(x - width / 2.0, y - height / 2.0, width, height, height / 2.0)
  pen.fill()
}

// A soft light. The color is written as "red green blue".
pub fn halo(pen: Pen, x: F64, y: F64, radius: F64, color: Str, strength: F64) {
  light = pen.create_radial_gradient(x, y, 0, x, y, radius)
  light.add_color_stop(0, "rgb({color} / {strength})")
  light.add_color_stop(0.4, "rgb({color} / {strength * 0.35})")
  light.add_color_stop(1, "rgb({color} / 0)")
  pen.fill_style = light
  disc(pen, x, y, radius)
}

pub fn polygon(points: [Point]) -> Path2D {
  path = Path2D()
  for point in points { path.line_to(point.x, point.y) }
  path.close_path()
  path
}

pub fn stroke_through(pen: Pen, points: [Point]) {
  pen.begin_path()
  for point in points { pen.line_to(point.x, point.y) }
  pen.stroke()
}

// Closed curves that round off the corners of each loop.
pub fn smooth_loops(loops: [List<Point>]) -> Path2D {
  path = Path2D()
  for points in loops {
    last = points.last() else continue
    path.move_to((last.x + points[0].x) / 2.0, (last.y + points[0].y) / 2.0)
    for i, point in points {
      next = points[(i + 1) % points.size]
      path.quadratic_curve_to(point.x, point.y, (point.x + next.x) / 2.0, (point.y + next.y) / 2.0)
    }

    path.close_path()
  }

  path
}

// Evenly spaced numbers from `from` until just past `to`. They keep their places as the ends move,
// so that the scenery doesn't shimmer when the window is resized.
pub fn steps(from: F64, to: F64, spacing: F64) -> List<F64> {
  first = (from / spacing).floor().to_int_clamped(-5000, 5000)
  last = (to / spacing).ceil().to_int_clamped(first, 5000)
  List.filled_by(last - first + 1, i => F64(first + i) * spacing)
}
