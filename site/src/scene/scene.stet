// Paints the whole scene, from back to front, on every frame.
import browser
import ../rules/cave { Cave, Plan }
import ./cliff { paint_cliff }
import ./pen { Frame, Pen }
import ./sea { paint_water, surface }
import ./sky { paint_sky }

// All that the scene needs to know of the game.
pub data Picture { cave: Cave }

pub type Painter {
  pen: Pen,

  // The cliff is slow to paint, so it's kept on a canvas of its own.
  cliff: Pen,
  cliff_shows: (Plan, Frame)? = none,
}

pub fn Painter.on(canvas: HTMLCanvasElement) -> Painter? {
  spare = try document.create_element("canvas").as<HTMLCanvasElement>()
  Painter { pen: try canvas.get_context("2d"), cliff: try spare.get_context("2d") }
}

pub fn Painter.paint(edit self, picture: Picture, frame: Frame, seconds: F64) {
  plan = picture.cave.plan
  if @cliff_shows != (plan, frame) {
    frame.prepare(@cliff)
    paint_cliff(@cliff, plan, frame)
    @cliff_shows = (plan, frame)
  }

  frame.prepare(@pen)
  waves = surface(frame, F64(plan.waterlines.middle), seconds)
  paint_sky(@pen, frame, F64(plan.waterlines.high) + 0.5, seconds)
  paint_water(@pen, plan, frame, waves)
  @pen.draw_image(@cliff.canvas, frame.left, frame.top, frame.width(), frame.height())
}
