// The spouts and sighs of a solved cave.
import browser
import random
import ../rules/cave { Cave }
import ./cliff { crust }
import ./marks { center_of }
import ./outline { Point }
import ./pen { Pen, halo, stroke_through }

const gravity = 7.0
const wind = 0.35

// A drop flies and falls back. Mist hangs in the air, and spreads as it fades.
data Speck { at: Point, speed: Point, size: F64, life: F64, age: F64 = 0.0, is_mist: Bool }

pub type Spray { specks: List<Speck> = [], rng: random.Rng }

pub fn Spray.new() -> Spray { Spray { rng: random.new(1) } }

// `rise` is how fast the water is climbing, in rows a second. `headroom` is how many cells of sky
// there are over the cliff. A blowhole with more air behind it throws its spout higher.
pub fn Spray.blow(edit self, cave: Cave, rise: F64, headroom: F64, elapsed: F64) {
  most_air = cave.blowholes.map(blowhole => blowhole.reading.middle).max() else return
  force = (rise / 1.5).clamp(0.0, 1.0)
  for blowhole in cave.blowholes {
    center = center_of(blowhole.cell)
    mouth = Point { x: center.x, y: center.y - 0.5 - crust }
    height = headroom * (0.35 + 0.6 * F64(blowhole.reading.middle) / F64(most_air))
    for _ in 0..@how_many(340.0 * force * elapsed) { @throw(mouth, height * force.sqrt(), elapsed) }
    for _ in 0..@how_many((1.6 + 5.0 * min(rise.abs(), 1.0)) * elapsed) { @exhale(mouth, force) }
  }
}

// Rounds up or down at random, so that a low rate still comes out right over many frames.
fn Spray.how_many(edit self, expected: F64) -> Int {
  (expected + @rng.float()).to_int_clamped(0, 80)
}

fn Spray.throw(edit self, mouth: Point, height: F64, elapsed: F64) {
  lift = (2.0 * gravity * height * (0.45 + 0.55 * @rng.float())).sqrt()
  speed = Point { x: 0.3 * @rng.normal(), y: -lift }

  // Drops leave all through the frame, or the jet would rise in clumps.
  at = Point { x: mouth.x + 0.04 * @rng.normal(), y: mouth.y - lift * elapsed * @rng.float() }
  size = 0.025 + 0.06 * @rng.float() * @rng.float()
  @specks.push(Speck { at, speed, size, life: 1.9 * lift / gravity, is_mist: false })
}

fn Spray.exhale(edit self, mouth: Point, force: F64) {
  speed = Point { x: 0.12 * @rng.normal(), y: -0.5 - (0.4 + 3.0 * force) * @rng.float() }
  @specks.push(Speck { at: mouth, speed, size: 0.3, life: 2.0 + 1.5 * @rng.float(), is_mist: true })
}

pub fn Spray.advance(edit self, elapsed: F64) {
  for edit speck in @specks {
    speck.age += elapsed
    speck.at.x += speck.speed.x * elapsed
    speck.at.y += speck.speed.y * elapsed
    speck.speed.x += wind * elapsed * 0.5
    if speck.is_mist {
      speck.speed.y *= (-0.9 * elapsed).exp()
      speck.size += 0.3 * elapsed
    } else {
      speck.speed.y += gravity * elapsed
    }
  }

  @specks.retain(speck => speck.age < speck.life)
}

pub fn Spray.paint(self, pen: Pen) {
  pen.stroke_style = "#eaf8ff"
  for speck in @specks {
    if speck.is_mist { continue }
    pen.global_alpha = 0.85 * (1.0 - speck.age / speck.life).sqrt()
    pen.line_width = speck.size
    tail = Point { x: speck.at.x - 0.04 * speck.speed.x, y: speck.at.y - 0.04 * speck.speed.y }
    stroke_through(pen, [tail, speck.at])
  }

  pen.global_alpha = 1
  for speck in @specks {
    if not speck.is_mist { continue }
    halo(
      pen,
      speck.at.x,
      speck.at.y,
      speck.size,
      "255 240 240",
      0.4 * (1.0 - speck.age / speck.life),
    )
  }
}
