// Sound leaves the page through this port, so that a test can listen in.
import browser
import ./synth { Synth }

// The notes are in hertz.
pub type Sound = spout(notes: List<F64>) | sigh(notes: List<F64>) | drip | knock

pub port Speaker {
  wake() within 2s
  play(sound: Sound)
}

var instrument: Synth? = none

pub data WebSpeaker {}

pub WebSpeaker is Speaker {
  fn wake(self) -> Speaker.wake {
    if speaker.instrument is none and window.supports("AudioContext") {
      speaker.instrument = Synth()
    }

    if copy speaker.instrument is some(synth) and not synth.is_running() { await synth.resume() }
    :ok
  }

  fn play(self, sound: Sound) {
    // Sounds that were sent to a sleeping synth would all come out at once when it woke.
    synth = speaker.instrument else return
    if not synth.is_running() { return }
    match sound {
      :spout(notes) => {
        synth.rush(500.0, 2600.0, 0.22, 0.15, 2.0)
        for i, hertz in notes { synth.hoot(hertz, 0.06, 0.14 * F64(i)) }
      }
      :sigh(notes) => {
        synth.rush(900.0, 220.0, 0.16, 0.6, 2.8)
        for i, hertz in notes { synth.hoot(hertz, 0.035, 0.14 * F64(i)) }
      }
      :drip => synth.blip(520.0, 1050.0)
      :knock => synth.blip(240.0, 130.0)
    }
  }
}
