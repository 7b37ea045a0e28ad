// The parts of the scene that take a moment to catch up with the game.
import ../rules/grid { cell_count }
import ./pen { Frame }
import ./picture { Picture }
import ./spray { Spray }

pub data Motion {
  seconds: F64 = 0.0,
  level: F64,        // This is the water's height, in rows.
  swell: F64 = 0.0,  // This runs from 0 to 1 as the rising sea squeezes the air.
  dusk: F64,         // This runs from 0 to 1 once the cave is solved.
  covers: [F64; cell_count] = [0.0; cell_count],
  spray: Spray,
}

pub fn Motion.at_rest(picture: Picture) -> Motion {
  Motion {
    level: picture.waterline(),
    dusk: if picture.is_won { 1.0 } else { 0.0 },
    covers: picture.covers(),
    spray: Spray(),
  }
}

// This is for someone who has asked for less motion. A solved cave's spouts hang still in the air,
// as in a photograph, unless the tide is out.
pub fn Motion.frozen(picture: Picture, frame: Frame) -> Motion {
  var motion = Motion.at_rest(picture)
  if not picture.is_won { return motion }
  for _ in 0..24 {
    motion.spray.advance(0.04)
    motion.spray.blow(picture.cave, 0.75 * F64(Int(picture.tide)), headroom(frame), 0.04)
  }

  motion
}

// The float bobs on the water.
pub fn Motion.float_level(self) -> F64 { @level + 0.03 * (@seconds * 1.6).sin() }

fn headroom(frame: Frame) -> F64 { (-frame.top - 0.5).clamp(1.0, 5.0) }

pub fn Motion.advance(edit self, picture: Picture, frame: Frame, elapsed: F64) {
  if elapsed <= 0.0 { return }
  @seconds += elapsed

  // The sea answers the slider briskly during play, and is more stately afterward.
  before = @level
  @level = eased(@level, picture.waterline(), if picture.is_won { 2.4 } else { 7.0 }, elapsed)
  rise = (before - @level) / elapsed
  @swell = eased(@swell, rise.clamp(0.0, 1.0), 5.0, elapsed)
  @dusk = if picture.is_won {
    eased(@dusk, 1.0, 1.2, elapsed)
  } else {
    eased(@dusk, 0.0, 5.0, elapsed)
  }

  for cell, cover in picture.covers() { @covers[cell] = max(cover, @covers[cell] - 7.0 * elapsed) }
  @spray.advance(elapsed)
  if picture.is_won { @spray.blow(picture.cave, rise, headroom(frame), elapsed) }
}

fn eased(from: F64, to: F64, rate: F64, elapsed: F64) -> F64 {
  to + (from - to) * (-rate * elapsed).exp()
}
