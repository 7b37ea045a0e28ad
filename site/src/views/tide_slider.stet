// The tide's slider lies unseen over the pole, whose float the canvas draws as its handle.
import browser
import page
import ../breath
import ../play
import ../rules/cave { Tide }
import ../scene/pen { pixels_per_rem }
import ../scene/pole { float_covers }
import ./backdrop
import ./double_press

// A pointer that's down on the pole. It holds the float `offset` rows below the tide's waterline.
data Grip { pointer: Int, offset: F64 }

var grip: Grip? = none

// A press gives the focus without its outline, which waits for a key, as the board's does.
var has_had_key = false

// The input is for the keys and for screen readers. It mustn't follow the pointer, since its stops
// are evenly spaced and the waterlines needn't be.
pub view TideSlider() {
  <div
    class="pole"
    style.--high={play.cave.waterline(:high)}
    on.pointerdown={press(event, is_on_slider: false)}
    // A mousedown would take away the focus that `press` has just given.
    on.mousedown.prevent={}
  ></div>
  <label
    class="tide"
    class.keyed={@has_had_key}
    style.--high={play.cave.waterline(:high)}
    style.--low={play.cave.waterline(:low)}
    on.pointerdown={press(event)}
    // A mousedown would move the input to the pointer.
    on.mousedown.prevent={}
    on.pointermove={move(event)}
    on.pointerup={release(event.id)}
    on.lostpointercapture={release(event.id)}
  >
    <input
      id="tide"
      type="range"
      aria-label="Tide"
      aria-orientation="vertical"
      aria-valuetext={play.tide.title}
      min="0"
      max="2"
      value={Int(play.tide)}
      on.keydown={@has_had_key = true}
      // A touch would move it too.
      on.touchstart.prevent={}
      on.input={breath.slide_tide(Tide.all[value])}
    />
  </label>
}

fn press(event: PointerEvent, is_on_slider: Bool = true) {
  if double_press.is_second_half(event) { return }
  take_focus()
  if is_on_slider and event.button == 0 { take_grip(event) }
}

// The browser would do this itself, if a press weren't kept from moving the input.
fn take_focus() {
  @has_had_key = false
  document.element("input#tide").focus(focus_visible: false, prevent_scroll: true)
}

// A second finger is ignored for as long as the first is down.
fn take_grip(event: PointerEvent) {
  if @grip is some(grip) and grip.pointer != event.id { return }
  (level, cell) = measure(event)
  across = (event.x - event.width / 2.0) / pixels_per_rem
  down = (level - backdrop.float_level) * cell / pixels_per_rem
  breath.hold_float()
  if float_covers(across, down) {
    @grip = Grip { pointer: event.id, offset: level - F64(play.cave.waterline(play.tide)) }
  } else {
    @grip = Grip { pointer: event.id, offset: 0.0 }
    slide_to(level)
  }
}

fn move(event: PointerEvent) {
  if @grip is some(grip) and grip.pointer == event.id { slide_to(measure(event).0 - grip.offset) }
}

fn release(pointer: Int) {
  if @grip?.pointer != pointer { return }
  @grip = none
  breath.release_float()
}

// A button that's let go while another window has the focus may never be reported.
task release_on_blur {
  loop {
    await Window.wait_for(["blur"])
    if @grip?.pointer is some(pointer) { release(pointer) }
  }
}

// The pointer's level in rows, and a cell's size in pixels.
fn measure(event: PointerEvent) -> (F64, F64) {
  board = page.rect("#board") else panic("the slider is on the board")
  cell = board.width / F64(play.cave.plan.width)
  ((event.client_y - board.y) / cell, cell)
}

fn slide_to(level: F64) {
  nearest = Tide.all.min_by(tide => (F64(play.cave.waterline(tide)) - level).abs())
  breath.slide_tide(nearest else panic("there are three tides"))
}
