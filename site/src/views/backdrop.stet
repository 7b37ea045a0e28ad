// The canvas, which fills the window. CSS lays the board out, and the scene is drawn to line up
// with it.
import browser
import ../breath
import ../play
import ../rules/cave { Tide }
import ../rules/chambers { chambers }
import ../scene/motion { Motion }
import ../scene/pen { Frame, pixels_per_rem }
import ../scene/picture { Picture }
import ../scene/scene { Painter }

pub live picture = Picture {
  cave: play.cave,
  chart: play.chart,
  pencil: play.survey.pencil(),
  guess: play.survey.guess(),
  tide: play.tide,
  chambers: Tide.all.map(tide => chambers(play.cave, play.chart, tide)),
  report: play.report,
  aid: play.aid,
  is_won: play.is_won,
}

// Where the float was last drawn, in rows. It takes a while to follow the tide.
pub var float_level = 0.0

// A canvas comes back blank after the browser has reset its graphics.
var is_wiped = false

pub view Backdrop() {
  <canvas id="scene" aria-hidden="true" on.mount={await animate(element)}></canvas>
}

fn animate(canvas: HTMLCanvasElement) {
  var painter = Painter.on(canvas) else return
  for sheet in painter.canvases() { sheet.on_contextrestored(_ => @is_wiped = true) }
  var motion = Motion.at_rest(@picture)
  var last_cave = play.cave_index
  var still_of: (Picture, Frame)? = none
  var last_frame = await Window.next_frame()
  loop {
    now = await Window.next_frame()

    // A hidden tab gets no frames, so a long gap counts as a short one.
    elapsed = min(now - last_frame, 250.0) / 1000.0
    last_frame = now
    if @is_wiped {
      @is_wiped = false
      painter.start_afresh()
      still_of = none
    }

    frame = frame_of(canvas) else continue
    if breath.prefers_stillness() {
      if still_of == (@picture, frame) { continue }
      still_of = (@picture, frame)
      motion = Motion.frozen(@picture, frame)
    } else {
      still_of = none
      if last_cave != play.cave_index { motion = Motion.at_rest(@picture) }
      motion.advance(@picture, frame, elapsed)
    }

    last_cave = play.cave_index
    painter.paint(@picture, motion, frame)
    @float_level = motion.float_level()
  }
}

fn frame_of(canvas: HTMLCanvasElement) -> Frame? {
  board = (try document.get_element_by_id("board")).get_bounding_client_rect()
  whole = canvas.get_bounding_client_rect()
  cell = board.width / F64(play.cave.plan.width)
  if cell < 1.0 { return none }
  Frame {
    left: (whole.left - board.left) / cell,
    top: (whole.top - board.top) / cell,
    right: (whole.right - board.left) / cell,
    bottom: (whole.bottom - board.top) / cell,
    scale: cell * min(window.device_pixel_ratio, 2.0),
    rem: pixels_per_rem / cell,
  }
}
