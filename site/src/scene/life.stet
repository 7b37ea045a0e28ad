// What lives around the cliff: gulls, fish, kelp and a lighthouse. None of it is part of the
// puzzle.
import browser
import ../rules/cave { Plan }
import ./cliff { ground, sea_bed }
import ./outline { Point, noise }
import ./pen { Frame, Pen, halo, mixed, polygon, steps, stroke_through }

pub fn paint_gulls(pen: Pen, frame: Frame, seconds: F64) {
  pen.stroke_style = "rgb(255 255 255 / 0.9)"
  pen.line_width = 0.04
  for gull in 0..4 {
    turn = seconds * (0.1 + 0.05 * noise(gull, 1)) + F64(gull) * 1.9
    x = frame.left * 0.5 - 0.5 + (1.2 + noise(gull, 2)) * turn.cos()
    y = frame.top * 0.3 + 0.35 * F64(gull) + 0.3 * turn.sin()
    tip = y - 0.05 + 0.07 * (seconds * 3.2 + F64(gull) * 2.0).sin()
    pen.begin_path()
    pen.move_to(x - 0.24, tip)
    pen.quadratic_curve_to(x - 0.1, y - 0.13, x, y)
    pen.quadratic_curve_to(x + 0.1, y - 0.13, x + 0.24, tip)
    pen.stroke()
  }
}

// These keep below low tide, so that the sea never leaves them in the air.
pub fn paint_sea_life(pen: Pen, plan: Plan, frame: Frame, seconds: F64) {
  pen.stroke_style = "rgb(12 70 78 / 0.75)"
  for x in steps(frame.left, -1.6, 0.34) {
    seed = (x / 0.34).round().to_int_clamped(-5000, 0)
    if noise(seed, 1) < 0.45 { continue }
    pen.line_width = 0.06 + 0.06 * noise(seed, 2)
    stroke_through(
      pen,
      frond(Point { x, y: sea_bed(plan, x) }, 0.6 + 1.5 * noise(seed, 3), seconds),
    )
  }

  pen.fill_style = "rgb(190 236 244 / 0.4)"
  for fish in 0..11 {
    turn = seconds * 0.16 + 0.35 * noise(fish, 1)
    x = frame.left * 0.5 - 1.6 + frame.left * 0.2 * turn.sin() + 1.6 * noise(fish, 2)
    y = F64(plan.waterlines.low) + 0.5 + noise(fish, 3) + 0.06 * (seconds + F64(fish)).sin()
    paint_fish(pen, Point { x, y }, (-4.0 * turn.cos()).clamp(-1.0, 1.0))
  }
}

fn frond(root: Point, height: F64, seconds: F64) -> List<Point> {
  steps(0.0, height, 0.15).map(up => Point {
    x: root.x + 0.09 * up * (seconds * 0.8 + root.x * 2.0 - up * 2.6).sin(),
    y: root.y - up,
  })
}

// `facing` runs from -1 to 1 as the fish turns from left to right.
fn paint_fish(pen: Pen, at: Point, facing: F64) {
  body = [
    (0.14, 0.0), (0.04, -0.05), (-0.09, -0.01), (-0.16, -0.05), (-0.16, 0.05), (-0.09, 0.01),
    (0.04, 0.05),
  ]
  pen.fill(
    polygon(body.map(((along, down)) => Point { x: at.x + along * facing, y: at.y + down })),
    :nonzero,
  )
}

// It's lit when the cave is solved.
pub fn paint_lighthouse(pen: Pen, plan: Plan, seconds: F64, dusk: F64) {
  x = F64(plan.width) + 1.9
  pen.save()
  pen.translate(x, ground(plan, x) + 0.15)
  for band in 0..4 {
    pen.fill_style = if band % 2 == 0 {
      mixed([250, 244, 230], [176, 150, 186], dusk)
    } else {
      mixed([207, 63, 34], [126, 44, 70], dusk)
    }

    pen.fill(tapered(F64(band) * 0.26, F64(band + 1) * 0.26 + 0.01), :nonzero)
  }

  pen.fill_style = mixed([170, 206, 220], [255, 240, 170], dusk)
  pen.fill_rect(-0.09, -1.26, 0.18, 0.2)
  pen.fill_style = "#2a3346"
  pen.fill_rect(-0.18, -1.09, 0.36, 0.05)
  pen.fill(
    polygon([Point { x: -0.15, y: -1.25 }, Point { x: 0.0, y: -1.4 }, Point { x: 0.15, y: -1.25 }]),
    :nonzero,
  )
  flash = max((seconds * 1.3).sin(), 0.0)
  halo(pen, 0.0, -1.16, 0.6 + 1.1 * flash, "255 236 160", dusk * (0.5 + 0.5 * flash))
  pen.restore()
}

// The part of the tower between two heights.
fn tapered(bottom: F64, top: F64) -> Path2D {
  corners = [(-1.0, bottom), (-1.0, top), (1.0, top), (1.0, bottom)]
  polygon(corners.map(((side, height)) => Point { x: side * (0.21 - 0.08 * height), y: -height }))
}
