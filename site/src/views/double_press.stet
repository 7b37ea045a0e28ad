// Stet drops the rest of a double click or tap if the first half puts another button in its place.
// The board acts as soon as a pointer is down, so it has to do that for itself.

const longest_gap_ms = 500.0

// This is in pixels. A finger doesn't land twice on just the same spot.
const widest_gap = 30.0

var first_half: PointerEvent? = none

// Each dialog calls this, since any press in it or beside it may uncover the board.
pub fn note_first_half(event: PointerEvent) { @first_half = event }

pub fn is_second_half(event: PointerEvent) -> Bool {
  first = @first_half else return false
  event.time_stamp - first.time_stamp < longest_gap_ms
    and (event.client_x - first.client_x).hypot(event.client_y - first.client_y) < widest_gap
}
