// The sounds themselves, which are all made from sine waves and filtered noise.
import browser
import random

pub type Synth { context: AudioContext, noise: AudioBuffer }

pub fn Synth.new() -> Synth {
  context = AudioContext()
  length = context.sample_rate.to_int_clamped(8000, 192_000) * 2
  noise = context.create_buffer(1, length, context.sample_rate)
  var rng = random.new(1)
  noise.copy_to_channel(List.filled_by(length, _ => F32(rng.float() * 2.0 - 1.0)), 0)
  Synth { context, noise }
}

pub fn Synth.is_running(self) -> Bool { @context.state == :running }

pub fn Synth.resume(self) {
  _ = await @context.resume() catch _ {}
}

// Air rushing in or out, whose pitch slides from one frequency to another.
pub fn Synth.rush(self, from: F64, to: F64, loudness: F64, attack: F64, seconds: F64) {
  start = @context.current_time
  band = BiquadFilterNode(@context, type: :bandpass, q: 0.8)
  band.frequency.set_value_at_time(from, start)
  band.frequency.exponential_ramp_to_value_at_time(to, start + seconds)
  band.connect(@envelope(start, loudness, attack, seconds))
  @hiss_into(band, start, seconds)
}

// A breathy note: a pure tone, and noise that rings at the same pitch.
pub fn Synth.hoot(self, hertz: F64, loudness: F64, delay: F64) {
  (start, seconds) = (@context.current_time + delay, 2.6)
  @tone(hertz * 0.99, hertz, start, seconds).connect(@envelope(start, loudness, 0.3, seconds))
  ring = BiquadFilterNode(@context, type: :bandpass, frequency: hertz, q: 24)
  ring.connect(@envelope(start, loudness * 16.0, 0.2, seconds))
  @hiss_into(ring, start, seconds)
}

// A short note that slides, for a drip or a knock.
pub fn Synth.blip(self, from: F64, to: F64) {
  start = @context.current_time
  @tone(from, to, start, 0.12).connect(@envelope(start, 0.07, 0.005, 0.12))
}

fn Synth.tone(self, from: F64, to: F64, start: F64, seconds: F64) -> OscillatorNode {
  tone = OscillatorNode(@context)
  tone.frequency.set_value_at_time(from, start)
  tone.frequency.exponential_ramp_to_value_at_time(to, start + 0.1)
  tone.start(start)
  tone.stop(start + seconds)
  tone
}

fn Synth.hiss_into(self, filter: BiquadFilterNode, start: F64, seconds: F64) {
  source = AudioBufferSourceNode(@context, buffer: @noise, loop_value: true)
  source.connect(filter)
  source.start(start)
  source.stop(start + seconds)
}

// A volume that swells, and then dies away.
fn Synth.envelope(self, start: F64, peak: F64, attack: F64, seconds: F64) -> GainNode {
  volume = GainNode(@context, gain: 0)
  volume.gain.set_value_at_time(0, start)
  volume.gain.linear_ramp_to_value_at_time(peak, start + attack)
  volume.gain.exponential_ramp_to_value_at_time(peak * 0.005, start + seconds)
  volume.connect(@context.destination)
  volume
}
