// The sky, and the coast in the distance.
import browser
import ./outline { Point, noise }
import ./pen { Frame, Pen, disc, downward, halo, mixed, polygon, steps }

// `dusk` runs from 0 to 1 as the sun goes down.
pub fn paint_sky(pen: Pen, frame: Frame, horizon: F64, seconds: F64, dusk: F64) {
  pen.fill_style = downward(pen, frame.top, horizon, ["#79b4d6", "#b7dbe4", "#f7ead0"])
  frame.fill(pen)
  if dusk > 0.01 { paint_evening(pen, frame, horizon, seconds, dusk) }

  // On a narrow screen the sun stands higher, to keep clear of the signs.
  noon = frame.top * (if frame.left > -4.0 { 0.62 } else { 0.25 })
  sun = Point { x: min(frame.left * 0.62, -0.4), y: noon * (1.0 - dusk) + (horizon - 2.7) * dusk }

  halo(pen, sun.x, sun.y, 4.0, "255 248 220", 0.8)
  pen.fill_style = "#fffaea"
  disc(pen, sun.x, sun.y, 0.5)
  pen.fill_style = "rgb(255 255 255 / {0.34 - 0.24 * dusk})"
  for cloud in 0..6 { paint_cloud(pen, frame, cloud, seconds) }
  haze = mixed([240, 234, 214], [246, 168, 150], dusk)
  paint_far_coast(pen, frame, horizon - 1.6, [mixed([160, 192, 206], [164, 108, 150], dusk), haze])
  paint_far_coast(pen, frame, horizon - 0.6, [mixed([118, 158, 180], [104, 78, 136], dusk), haze])
}

fn paint_evening(pen: Pen, frame: Frame, horizon: F64, seconds: F64, dusk: F64) {
  pen.global_alpha = dusk
  pen.fill_style =
    downward(pen, frame.top, horizon - 1.0, ["#232a66", "#65509a", "#ee8f96", "#ffe2a0"])
  frame.fill(pen)
  pen.fill_style = "white"
  for star in 0..70 {
    height = noise(star, 8)
    pen.global_alpha = dusk * height * (0.7 + 0.3 * (seconds * 1.7 + F64(star)).sin())
    disc(pen, frame.left + frame.width() * noise(star, 9), frame.top * height, 0.07 * frame.rem)
  }

  pen.global_alpha = 1
}

fn paint_cloud(pen: Pen, frame: Frame, cloud: Int, seconds: F64) {
  lap = F64(cloud) / 6.0 + seconds * (0.03 + 0.05 * noise(cloud, 1)) / (frame.width() + 8.0)
  x = frame.left - 6.0 + (lap - lap.floor()) * (frame.width() + 8.0)
  y = frame.top * noise(cloud, 2) * 0.9
  pen.begin_path()
  for streak in 0..3 {
    length = 1.4 + 1.6 * noise(cloud, streak + 3)
    pen.round_rect(x + noise(streak, cloud) * 1.2, y + F64(streak) * 0.2, length, 0.28, 0.14)
  }

  pen.fill()
}

// A line of hills, which fades downward into the haze.
fn paint_far_coast(pen: Pen, frame: Frame, height: F64, colors: [Text]) {
  shift = height * 2.4
  ridge = steps(frame.left, frame.right, 0.2).map(x => {
    rise =
      0.7 * (x * 0.45 + shift).sin() + 0.25 * (x * 1.3 + shift * 2.0).sin() + 0.06 * (x * 4.1).sin()
    Point { x, y: height + rise }
  })

  pen.fill_style = downward(pen, height - 0.8, height + 6.0, colors.map(color => color[..]))
  corners = [Point { x: frame.right, y: frame.bottom }, Point { x: frame.left, y: frame.bottom }]
  pen.fill(polygon(ridge + corners), :nonzero)
}
