// A survey is a cave and the player's chart of it. Every change to a chart goes through here.
import ./cave { Cave, Tide, air, chamber }
import ./chart { Chart, Mark, blank_chart, could_become, is_solved, opposite, settled, true_mark }
import ./flood { flood_is_closed }
import ./grid { Cell, Cells, cell_at, cells_where }
import ./wall { is_walled, no_false_wall, wall_for }

// `ink` is the chart as it was when the trial began. Whatever has been shaded since is pencil.
pub data Trial { ink: Chart, guess: Cell? = none }

// The chart has ink and pencil together, so nothing that judges it can tell them apart.
pub type Survey { pub readonly cave: Cave, pub readonly chart: Chart, pub readonly trial: Trial? }
  // What's given can never be shaded over.
  claim every cell: Cell {
    if @cave.plan.given[cell] { @chart[cell] == true_mark(@cave, cell) }
  }
  claim if @trial is some(trial) { fits(trial, @cave, @chart) }

// What's given is ink, pencil is only where there's no ink, and the guess is in pencil.
spec fn fits(trial: Trial, cave: Cave, chart: Chart) -> Bool {
  (if trial.guess is some(guess) { chart[guess] != trial.ink[guess] }) and every cell: Cell {
    if cave.plan.given[cell] or trial.ink[cell] != :unknown { chart[cell] == trial.ink[cell] }
  }
}

pub fn Survey.new(take cave: Cave) -> Survey {
  claim result.cave == cave and result.chart == blank_chart(cave) and result.trial is none

  Survey { chart: blank_chart(cave), cave, trial: none }
}

pub fn Survey.ink(self) -> Chart { @trial?.ink else @chart }

pub fn Survey.guess(self) -> Cell? { (try @trial).guess }

pub fn Survey.is_pencilled(self, cell: Cell) -> Bool {
  claim result == (@ink()[cell] == :unknown and @chart[cell] != :unknown)

  @trial is some(trial) and @chart[cell] != trial.ink[cell]
}

pub fn Survey.pencil(self) -> Cells {
  claim every cell: Cell { result[cell] == @is_pencilled(cell) }

  cells_where(cell => @is_pencilled(cell))
}

// There's neither ink nor pencil, though there may be an empty trial.
pub fn Survey.is_blank(self) -> Bool { @chart == blank_chart(@cave) }

// A trial treats ink as it treats what's given.
pub fn Survey.is_fixed(self, cell: Cell) -> Bool {
  @cave.plan.given[cell] or (@trial is some(trial) and trial.ink[cell] != :unknown)
}

pub fn Survey.shade(edit self, cell: Cell, mark: Mark) {
  claim @cave == old @cave
  claim @chart[cell]
    == if @cave.plan.given[cell] or (@trial is not none and @ink()[cell] != :unknown) {
      old @chart[cell]
    } else {
      mark
    }

  claim every other: Cell { other == cell or @chart[other] == old @chart[other] }
  claim keeps_trial(old self, self)

  // The guess stays until it's rubbed out, and the next cell to be pencilled then takes over.
  claim @guess() == match (old self).guess() {
    some(guess) => if @chart[guess] == :unknown { none } else { some(guess) }
    none => if @is_pencilled(cell) { some(cell) } else { none }
  }

  if @is_fixed(cell) { return }
  @chart[cell] = mark
  if edit @trial is some(trial) and (trial.guess else cell) == cell {
    trial.guess = if mark == :unknown { none } else { some(cell) }
  }
}

// No trial has begun or ended, and if one is on, its ink is as it was.
spec fn keeps_trial(before: Survey, after: Survey) -> Bool { after.trial?.ink == before.trial?.ink }

// This does nothing in a cave that's solved, or that already has a trial.
pub fn Survey.begin_trial(edit self) {
  claim @cave == old @cave and @chart == old @chart
  claim if (old @trial) is none and not is_solved(@cave, @chart) {
    @trial == Trial { ink: @chart, guess: none }
  } else {
    @trial == old @trial
  }

  if @trial is none and not is_solved(@cave, @chart) { @trial = Trial { ink: @chart } }
}

// The same ink, under a trial that was saved. Pencil or a guess that lies over ink is left out.
pub fn Survey.resumed(self, pencil: Chart, guess: Cell?) -> Survey {
  claim result.cave == @cave and result.trial?.ink == @ink()
  claim every cell: Cell {
    result.chart[cell] == if @ink()[cell] == :unknown { pencil[cell] } else { @ink()[cell] }
  }

  claim result.guess()
    == if guess is some(cell) and result.is_pencilled(cell) { guess } else { none }

  ink = @ink()
  var chart = ink
  for cell, mark in pencil {
    if ink[cell] == :unknown { chart[cell] = mark }
  }

  is_kept = guess is some(cell) and chart[cell] != ink[cell]
  Survey { cave: @cave, chart, trial: Trial { ink, guess: if is_kept { guess } else { none } } }
}

pub type Ending = ink_in | drop | rule_out

pub fn Survey.can_end_trial(self, ending: Ending) -> Bool {
  @trial is some(trial) and (ending != :rule_out or trial.guess is not none)
}

pub fn Survey.end_trial(edit self, ending: Ending) {
  spec ink = (old self).ink()
  claim @cave == old @cave
  claim if ending == :ink_in { @trial is none and @chart == old @chart }
  claim if ending == :drop { @trial is none and @chart == ink }
  claim if ending == :rule_out and (old self).guess() is none { self == old self }

  // Rule out changes just one cell of ink: the guess, to the opposite mark.
  claim if ending == :rule_out and (old self).guess() is some(guess) {
    @trial is none
      and ink[guess] == :unknown
      and @chart[guess] == (if (old @chart)[guess] == :rock { :hollow } else { :rock })
      and every other: Cell { other == guess or @chart[other] == ink[other] }
  }

  if not @can_end_trial(ending) { return }
  var kept = if ending == :ink_in { @chart } else { @ink() }
  if ending == :rule_out and @guess() is some(guess) { kept[guess] = opposite(@chart[guess]) }
  @chart = kept
  @trial = none
}

// This ends each move that shades, and `before` is the chart from before that move. It builds the
// move's wall, and never leaves a solved cave in pencil.
pub fn Survey.finish_move(edit self, before: Chart, has_auto_wall: Bool) {
  claim @cave == old @cave
  claim every cell: Cell {
    is_due = is_walled(@cave.blowholes, @cave.plan.waterlines, before, old @chart, cell)
    @chart[cell] == if has_auto_wall and is_due { :rock } else { old @chart[cell] }
  }

  // A wall only turns unknown cells to rock, and if the chart has no mistake in it, adds none.
  claim every cell: Cell {
    @chart[cell] == old @chart[cell] or (old @chart[cell] == :unknown and @chart[cell] == :rock)
  }

  claim if could_become(old @chart, @cave.plan.hollows) { could_become(@chart, @cave.plan.hollows) }

  // A trial that goes on keeps its ink and its guess, so the wall is pencil.
  claim @trial == if is_solved(@cave, @chart) { none } else { old @trial }

  proof if could_become(@chart, @cave.plan.hollows) {
    no_false_wall(@cave.blowholes, @cave.plan.waterlines, before, @chart, @cave.plan.hollows)
  }

  if has_auto_wall {
    for cell, is_wall in wall_for(@cave.blowholes, @cave.plan.waterlines, before, @chart) {
      if is_wall { @chart[cell] = :rock }
    }
  }

  if @trial is not none and is_solved(@cave, @chart) { @end_trial(:ink_in) }
}

// One drag of the brush. It only changes cells that look like the one where it began, so a sweep
// over blank paper leaves earlier work alone. Its position is measured in cells.
pub type Stroke { replaces: Mark, leaves: Mark, x: F64, y: F64 }

// A stroke that begins on the brush's own mark rubs that out.
pub fn Survey.begin_stroke(edit self, brush: Mark, x: F64, y: F64) -> Stroke {
  claim is_stroked(old self, self, result)
  claim result.leaves == if result.replaces == brush { :unknown } else { brush }

  replaces = if cell_under(x, y) is some(cell) and not @is_fixed(cell) {
    @chart[cell]
  } else {
    Mark.unknown
  }

  var stroke = Stroke { replaces, leaves: if replaces == brush { :unknown } else { brush }, x, y }
  @extend_stroke(edit stroke, x, y)
  stroke
}

// A quick pointer skips over cells, so this shades the whole line from where it last was.
pub fn Survey.extend_stroke(edit self, edit stroke: Stroke, x: F64, y: F64) {
  claim is_stroked(old self, self, stroke)
  claim stroke.replaces == old stroke.replaces and stroke.leaves == old stroke.leaves

  (across, down) = (x - stroke.x, y - stroke.y)
  samples = ((across.abs() + down.abs()) * 4.0).ceil().to_int_clamped(1, 1000)
  for sample in 1..=samples {
    part = F64(sample) / F64(samples)
    cell = cell_under(stroke.x + across * part, stroke.y + down * part) else continue
    if @chart[cell] == stroke.replaces { @shade(cell, stroke.leaves) }
  }

  stroke.x = x
  stroke.y = y
}

// The only change is that some cells with the mark that the stroke replaces have the one it leaves.
spec fn is_stroked(before: Survey, after: Survey, stroke: Stroke) -> Bool {
  after.cave == before.cave and keeps_trial(before, after) and every cell: Cell {
    after.chart[cell] == before.chart[cell]
      or (before.chart[cell] == stroke.replaces and after.chart[cell] == stroke.leaves)
  }
}

pub fn cell_under(x: F64, y: F64) -> Cell? {
  cell_at(try x.floor().to_int(), try y.floor().to_int())
}

// Whatever the player does, each blowhole has air at every tide, so no reading is 0.
pub proof fn blowholes_breathe(survey: Survey, index: Int, tide: Tide) {
  require 0 <= index < survey.cave.blowholes.size

  spec cell = survey.cave.blowholes[index].cell
  claim chamber(settled(survey.chart), survey.cave.waterline(tide), cell)[cell]
  claim survey.cave.blowholes[index].reading.at(tide) > 0

  flood_is_closed(air(survey.cave.plan.hollows, survey.cave.waterline(tide)), cell)
}
