// A chamber sounds like a bottle that's blown across: its pitch falls with the square root of its
// volume. Each pitch is moved to the nearest note of one scale, so that any cave is in tune.
import ../rules/cave { Cave, Tide }

const one_cell_hertz = 880.0

// These are semitones below that A, in the minor pentatonic scale.
const scale = [0, 2, 5, 7, 9]

pub fn pitch(air: Int) -> F64 {
  semitones = 6.0 * F64(air).log2()
  notes = [0, 12, 24, 36].flat_map(octave => scale.map(step => F64(octave + step)))
  nearest =
    notes.min_by(note => ((note - semitones).abs() * 100.0).to_int_clamped(0, 9999)) else 0.0
  one_cell_hertz * 2.0.pow(-nearest / 12.0)
}

// The notes of a cave at one tide, from the left. Blowholes that share their air share a note.
pub fn chord(cave: Cave, tide: Tide) -> List<F64> {
  var notes = List<F64>()
  for blowhole in cave.blowholes {
    note = pitch(blowhole.reading.at(tide))
    if not notes.has(note) { notes.push(note) }
  }

  notes
}
