// Paints the whole scene, from back to front, on every frame.
import browser
import ../rules/cave { Plan }
import ../rules/chart { settled }
import ../rules/grid { cell_count }
import ./cavern { cavern_shape, paint_air, paint_walls }
import ./cliff { paint_cliff, silhouette }
import ./marks { paint_clues, paint_joints, paint_paper }
import ./notes { paint_notes }
import ./outline { Point }
import ./pen { Frame, Pen }
import ./picture { Picture }
import ./pole { paint_float, paint_pole }
import ./sea { paint_flood, paint_water, surface }
import ./sky { paint_sky }

pub type Painter {
  pen: Pen,
  seconds: F64 = 0.0,
  level: F64 = 0.0,  // The water takes a moment to reach the tide's line.
  covers: [F64; cell_count] = [0.0; cell_count],

  // The cliff is slow to paint, so it's kept on a canvas of its own.
  cliff: Pen,
  cliff_shape: Path2D,
  cliff_shows: (Plan, Frame)? = none,
}

pub fn Painter.on(canvas: HTMLCanvasElement) -> Painter? {
  spare = try document.create_element("canvas").as<HTMLCanvasElement>()
  Painter {
    pen: try canvas.get_context("2d"),
    cliff: try spare.get_context("2d"),
    cliff_shape: Path2D(),
  }
}

pub fn Painter.paint(edit self, picture: Picture, frame: Frame, elapsed: F64) {
  plan = picture.cave.plan
  @advance(picture, elapsed)
  @keep_cliff(plan, frame)

  frame.prepare(@pen)
  waves = surface(frame, @level, @seconds)
  paint_sky(@pen, frame, F64(plan.waterlines.high) + 0.5, @seconds)
  paint_water(@pen, plan, frame, waves)
  @pen.draw_image(@cliff.canvas, frame.left, frame.top, frame.width(), frame.height())
  @paint_section(picture, frame, waves)
  paint_pole(@pen, plan, frame, picture.tide)
  paint_notes(@pen, picture, @seconds)
  paint_float(@pen, frame, picture.tide, @level + 0.03 * (@seconds * 1.6).sin())
}

fn Painter.advance(edit self, picture: Picture, elapsed: F64) {
  waterline = F64(picture.cave.waterline(picture.tide))
  if @seconds == 0.0 { @level = waterline }
  @level += (waterline - @level) * (1.0 - (-6.0 * elapsed).exp())
  @seconds += elapsed
  for cell, mark in picture.chart {
    @covers[cell] = if mark == :unknown { 1.0 } else { max(@covers[cell] - elapsed * 7.0, 0.0) }
  }
}

fn Painter.keep_cliff(edit self, plan: Plan, frame: Frame) {
  if @cliff_shows == (plan, frame) { return }
  frame.prepare(@cliff)
  paint_cliff(@cliff, plan, frame)
  @cliff_shape = silhouette(plan, frame)
  @cliff_shows = (plan, frame)
}

// The cross section, which is all that lies within the cliff.
fn Painter.paint_section(self, picture: Picture, frame: Frame, waves: [Point]) {
  plan = picture.cave.plan
  cavern = cavern_shape(plan, settled(picture.chart))
  @pen.save()
  @pen.clip(@cliff_shape, :nonzero)
  paint_joints(@pen, plan, 1.0)
  paint_walls(@pen, plan, cavern)
  for chamber in picture.chambers { paint_air(@pen, plan, cavern, chamber, 1.0) }
  for cell, cover in @covers {
    if cover > 0.0 { paint_paper(@pen, cell, cover) }
  }

  paint_flood(@pen, plan, frame, waves)
  @pen.restore()

  @pen.save()
  @pen.clip(cavern, :nonzero)
  paint_water(@pen, plan, frame, waves)
  @pen.restore()
  paint_clues(@pen, plan, @seconds)
}
