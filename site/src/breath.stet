// Once a cave is solved, the sea comes and goes through it by itself.
import ./play
import ./rules/cave { Tide }

const one_breath = [
  (Tide.low, 1600ms),
  (Tide.middle, 1500ms),
  (Tide.high, 3200ms),
  (Tide.middle, 900ms),
  (Tide.low, 1400ms),
]

// The sea leaves the tide alone for as long as the player has hold of the float.
var is_float_held = false

pub fn prefers_stillness() -> Bool { Window.matches_media("(prefers-reduced-motion: reduce)") }

// This is how the player moves the tide. The sea then waits a while before it takes over again.
pub fn slide_tide(tide: Tide) {
  play.set_tide(tide)
  if play.is_won { hold_breath() }
}

pub fn hold_float() { @is_float_held = true }

pub fn release_float() {
  @is_float_held = false
  if play.is_won { hold_breath() }
}

action hold_breath() {
  restart if running

  await sleep(6s)
}

task breathe {
  run while play.is_won and not @is_float_held and not hold_breath.running

  while not prefers_stillness() {
    for (tide, pause) in one_breath {
      play.set_tide(tide)
      await sleep(pause)
    }
  }
}
