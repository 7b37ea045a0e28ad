// The water, which has one level for the open sea and for the cave.
import browser
import ../rules/cave { Plan }
import ./outline { Point }
import ./pen { Frame, Pen, downward, mixed, polygon, steps, stroke_through }

pub fn surface(frame: Frame, level: F64, seconds: F64) -> List<Point> {
  steps(frame.left, frame.right, 0.15).map(x => {
    // The swell dies down under the cliff, where the water has to show which row it has reached.
    swell = 0.02 + 0.07 * (-x / 3.0).clamp(0.0, 1.0)
    Point {
      x,
      y: level + swell * ((x * 1.5 - seconds * 1.3).sin() + 0.5 * (x * 3.4 + seconds).sin()),
    }
  })
}

fn below(waves: [Point], frame: Frame) -> Path2D {
  polygon(
    waves + [Point { x: frame.right, y: frame.bottom }, Point { x: frame.left, y: frame.bottom }]
  )
}

pub fn paint_water(pen: Pen, plan: Plan, frame: Frame, waves: [Point], dusk: F64) {
  top = F64(plan.waterlines.high)
  colors = [
    mixed([53, 176, 196], [52, 140, 184], dusk),
    mixed([26, 127, 166], [28, 88, 150], dusk),
    mixed([15, 70, 112], [16, 42, 96], dusk),
  ]
  pen.fill_style =
    downward(pen, top, F64(plan.waterlines.low) + 4.0, colors.map(color => color[..]))
  pen.fill(below(waves, frame), :nonzero)
  pen.stroke_style = "rgb(232 252 255 / 0.9)"
  pen.line_width = 0.06
  stroke_through(pen, waves)
}

// A wash over the cliff shows which of its cells are under water, whatever they're marked as.
pub fn paint_flood(pen: Pen, plan: Plan, frame: Frame, waves: [Point]) {
  edge = F64(plan.width)
  pen.fill_style = fading_inland(pen, edge, "168 212 255", 1.0)
  pen.global_composite_operation = :multiply
  pen.fill(below(waves, frame), :nonzero)
  pen.global_composite_operation = :source_over
  pen.stroke_style = fading_inland(pen, edge, "232 252 255", 0.8)
  pen.line_width = 0.05
  stroke_through(pen, waves)
}

fn fading_inland(pen: Pen, edge: F64, color: Str, strength: F64) -> CanvasGradient {
  fade = pen.create_linear_gradient(edge, 0, edge + 0.5, 0)
  fade.add_color_stop(0, "rgb({color} / {strength})")
  fade.add_color_stop(1, "rgb({color} / 0)")
  fade
}
