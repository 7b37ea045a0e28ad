// Paints the whole scene, from back to front.
import browser
import ../rules/cave { Plan }
import ../rules/chart { settled }
import ./cavern { cavern_shape, paint_air, paint_walls }
import ./cliff { paint_cliff, paint_nightfall, silhouette }
import ./life { paint_gulls, paint_lighthouse, paint_sea_life }
import ./marks { paint_givens, paint_joints, paint_paper }
import ./motion { Motion }
import ./notes { paint_notes }
import ./outline { Point }
import ./pen { Frame, Pen }
import ./picture { Picture }
import ./pole { paint_float, paint_pole }
import ./sea { paint_flood, paint_water, surface }
import ./sky { paint_sky }

pub type Painter {
  pen: Pen,

  // The cliff is slow to paint, so it's kept on a canvas of its own.
  cliff: Pen,
  cliff_shape: Path2D,
  cliff_shows: (Plan, Frame)? = none,
}

pub fn Painter.on(canvas: HTMLCanvasElement) -> Painter? {
  spare = try document.create_element("canvas").as<HTMLCanvasElement>()
  Painter {
    pen: try canvas.get_context("2d"),
    cliff: try spare.get_context("2d"),
    cliff_shape: Path2D(),
  }
}

pub fn Painter.canvases(self) -> List<HTMLCanvasElement> { [@pen.canvas, @cliff.canvas] }

// The next `paint` won't count on anything that's been painted before.
pub fn Painter.start_afresh(edit self) { @cliff_shows = none }

pub fn Painter.paint(edit self, picture: Picture, motion: Motion, frame: Frame) {
  plan = picture.cave.plan
  @keep_cliff(plan, frame)
  frame.prepare(@pen)

  waves = surface(frame, motion.level, motion.seconds)
  paint_sky(@pen, frame, F64(plan.waterlines.high) + 0.5, motion.seconds, motion.dusk)
  paint_gulls(@pen, frame, motion.seconds)
  paint_lighthouse(@pen, plan, motion.seconds, motion.dusk)
  paint_water(@pen, plan, frame, waves, motion.dusk)
  paint_sea_life(@pen, plan, frame, motion.seconds)
  @pen.draw_image(@cliff.canvas, frame.left, frame.top, frame.width(), frame.height())
  @paint_section(picture, motion, frame, waves)

  paint_pole(@pen, plan, frame, picture.tide, motion.dusk)
  paint_notes(@pen, picture, motion, frame.rem)
  paint_float(@pen, frame, picture.tide, motion.float_level())
  motion.spray.paint(@pen)
}

fn Painter.keep_cliff(edit self, plan: Plan, frame: Frame) {
  if @cliff_shows == (plan, frame) { return }
  frame.prepare(@cliff)
  paint_cliff(@cliff, plan, frame)
  @cliff_shape = silhouette(plan, frame)
  @cliff_shows = (plan, frame)
}

// The cross section, which is all that lies within the cliff.
fn Painter.paint_section(self, picture: Picture, motion: Motion, frame: Frame, waves: [Point]) {
  plan = picture.cave.plan
  cavern = cavern_shape(plan, settled(picture.chart))
  @pen.save()
  @pen.clip(@cliff_shape, :nonzero)
  paint_nightfall(@pen, frame, motion.dusk)
  paint_joints(@pen, plan, 1.0 - motion.dusk)
  paint_walls(@pen, plan, cavern)
  brightness = 1.0 + motion.dusk * (0.7 + 1.6 * motion.swell)
  for chamber in picture.chambers[Int(picture.tide_at(motion.level))] {
    paint_air(@pen, plan, cavern, chamber, brightness)
  }

  for cell, cover in motion.covers {
    if cover > 0.0 { paint_paper(@pen, cell, cover) }
  }

  @pen.global_alpha = 1.0 - motion.dusk
  paint_flood(@pen, plan, frame, waves)
  @pen.restore()

  @pen.save()
  @pen.clip(cavern, :nonzero)
  paint_water(@pen, plan, frame, waves, motion.dusk)
  @pen.restore()
  paint_givens(@pen, plan, motion.seconds)
}
