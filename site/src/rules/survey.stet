// A survey is a cave and the player's chart of it. Every change to a chart goes through here.
import ./cave { Cave, Tide, air, chamber }
import ./chart { Chart, Mark, blank_chart, settled, true_mark }
import ./flood { flood_is_closed }
import ./grid { Cell, cell_at }

pub type Survey { pub readonly cave: Cave, pub readonly chart: Chart }
  // What the cave shows can never be shaded over.
  claim every cell: Cell {
    if @cave.plan.shown[cell] { @chart[cell] == true_mark(@cave, cell) }
  }

pub fn Survey.new(take cave: Cave) -> Survey {
  claim result.cave == cave and result.chart == blank_chart(cave)

  Survey { chart: blank_chart(cave), cave }
}

pub fn Survey.shade(edit self, cell: Cell, mark: Mark) {
  claim @cave == old @cave
  claim @chart[cell] == if @cave.plan.shown[cell] { old @chart[cell] } else { mark }
  claim every other: Cell { other == cell or @chart[other] == old @chart[other] }

  if not @cave.plan.shown[cell] { @chart[cell] = mark }
}

// One drag of the brush. It only changes cells that look like the one where it began, so a sweep
// over blank paper leaves earlier work alone. Its position is measured in cells.
pub type Stroke { replaces: Mark, leaves: Mark, x: F64, y: F64 }

// A stroke that begins on the brush's own mark rubs that out.
pub fn Survey.begin_stroke(edit self, brush: Mark, x: F64, y: F64) -> Stroke {
  claim is_stroked(old self, self, result)
  claim result.leaves == if result.replaces == brush { :unknown } else { brush }

  replaces = if cell_under(x, y) is some(cell) and not @cave.plan.shown[cell] {
    @chart[cell]
  } else {
    Mark.unknown
  }

  var stroke = Stroke { replaces, leaves: if replaces == brush { :unknown } else { brush }, x, y }
  @extend_stroke(edit stroke, x, y)
  stroke
}

// A quick pointer skips over cells, so this shades the whole line from where it last was.
pub fn Survey.extend_stroke(edit self, edit stroke: Stroke, x: F64, y: F64) {
  claim is_stroked(old self, self, stroke)
  claim stroke.replaces == old stroke.replaces and stroke.leaves == old stroke.leaves

  (across, down) = (x - stroke.x, y - stroke.y)
  samples = ((across.abs() + down.abs()) * 4.0).ceil().to_int_clamped(1, 1000)
  for sample in 1..=samples {
    part = F64(sample) / F64(samples)
    cell = cell_under(stroke.x + across * part, stroke.y + down * part) else continue
    if @chart[cell] == stroke.replaces { @shade(cell, stroke.leaves) }
  }

  stroke.x = x
  stroke.y = y
}

// The only change is that some cells with the mark that the stroke replaces have the one it leaves.
spec fn is_stroked(before: Survey, after: Survey, stroke: Stroke) -> Bool {
  after.cave == before.cave and every cell: Cell {
    after.chart[cell] == before.chart[cell]
      or (before.chart[cell] == stroke.replaces and after.chart[cell] == stroke.leaves)
  }
}

pub fn cell_under(x: F64, y: F64) -> Cell? {
  cell_at(try x.floor().to_int(), try y.floor().to_int())
}

// Whatever the player does, each blowhole has air at every tide, so no reading is 0.
pub proof fn blowholes_breathe(survey: Survey, index: Int, tide: Tide) {
  require 0 <= index < survey.cave.blowholes.size

  spec cell = survey.cave.blowholes[index].cell
  claim chamber(settled(survey.chart), survey.cave.waterline(tide), cell)[cell]
  claim survey.cave.blowholes[index].reading.at(tide) > 0

  flood_is_closed(air(survey.cave.plan.hollows, survey.cave.waterline(tide)), cell)
}
