// The game in progress, and the moves that change it.
import storage
import extra/undo
import ./rules/atlas { atlas }
import ./rules/cave { Tide }
import ./rules/chart { Mark, filled_in }
import ./rules/deduce { Shading, opposite, shaded }
import ./rules/grid { Cell, cell_at }
import ./rules/hint { Aid, act_out, find_hint }
import ./rules/logbook { Logbook }
import ./rules/report { report_on }
import ./rules/survey { Ending, Stroke, Survey }
import ./words

// A stroke that's under way. It remembers the survey from before, to undo or abandon it in one go.
data Drag { pointer: Int, stroke: Stroke, before: Survey }

live saved = storage.slot("sea-cave", Logbook {}, on.outside_change: follow_other_tab())
pub live logbook = @saved.value

live auto_wall = storage.slot("sea-cave-auto-wall", false)
pub live has_auto_wall = @auto_wall.value

pub var level = atlas.find_where(entry => entry.name == @logbook.open_cave) else 0
pub var survey = @logbook.survey_of(atlas[@level])
pub var brush = Mark.hollow
pub var tide = Tide.high
pub var aid: Aid? = none

// The keyboard's place on the board.
pub var cursor = atlas[@level].cave.first_free_cell()

var history = undo.History<Survey>.new()
var drag: Drag? = none

// The chart that Start over is asking about, while its question is up.
var asked_about: Survey? = none

pub live entry = atlas[@level]
pub live cave = @survey.cave
pub live chart = if @is_won { filled_in(@survey.chart) } else { @survey.chart }
pub live row_count = @cave.waterline(:low) + 1
pub live is_blank = @survey.is_blank()
pub live is_in_trial = @survey.trial is not none
pub live is_stroking = @drag is not none
pub live is_asking = @asked_about is not none

// A stroke that has shaded something counts as the latest move, though it isn't in the history yet.
live has_stroked = @drag is some(drag) and drag.before != @survey
pub live can_undo = @has_stroked or @history.can_undo()
pub live can_redo = not @has_stroked and @history.can_redo()

pub live report = report_on(@survey)

// A stroke may pass through the answer on its way to something else, so it has to end first.
pub live is_won = @report.is_solved and @drag is none

// All that's proved of a hint is about the chart that it was found for, so it mustn't outlast that.
tested claim if @aid is some(:nudge(hint)) { find_hint(@survey) == hint }
tested claim if @aid is some(:reasoning(found)) { find_hint(@survey) == some(:deduction(found)) }

tested claim if @aid is some(:acted_out(found)) {
  guess = Shading { ..found.shading, mark: opposite(found.shading.mark) }
  @is_in_trial and @survey.chart == shaded(@survey.ink(), [guess] + found.forces)
}

// A hint would give the guess away, and a cave is only charted in ink.
tested claim if @is_in_trial {
  not @is_won and @aid is none | some(:inspection(_) | :acted_out(_))
}

// Charts are saved by the entry's name, so one from another cave would overwrite this cave's.
tested claim @survey.cave == @entry.cave

// Apart from a stroke that's under way, the chart on show is the one in the logbook.
tested claim @logbook.survey_of(@entry) == (@drag?.before else @survey)

// The question never outlasts its chart, so agreeing can't clear any other.
tested claim if @asked_about is some(asked) { asked == @survey }

pub fn open_cave(wanted: Int) {
  begin_move()
  if wanted == @level { return }
  @level = wanted
  @survey = @logbook.survey_of(@entry)
  @history.clear()
  @tide = :high
  @brush = :hollow
  @cursor = @cave.first_free_cell()
  @saved.change(it => it.open_cave = atlas[wanted].name)
}

fn save() {
  (name, charted) = (@entry.name, @survey)
  @saved.change(it => it.write(name, charted))
}

// The history is dropped, or Undo would wipe out what was done in the other tab.
fn follow_other_tab() {
  theirs = @logbook.survey_of(@entry)
  if theirs == (@drag?.before else @survey) { return }
  @survey = theirs
  @drag = none
  @aid = none
  @asked_about = none
  @history.clear()
}

// Pressing the same reading again puts it away.
pub fn inspect(blowhole: Int, wanted: Tide) {
  is_repeat = @aid == some(:inspection(blowhole)) and @tide == wanted
  @aid = if is_repeat { none } else { some(:inspection(blowhole)) }
  @tide = wanted
}

// Each call gives more away: first the cell, then the reason, and then the move itself.
pub fn ask_for_hint() {
  if @is_in_trial { return }
  end_drag()
  if @is_won or @is_in_trial { return }
  match copy @aid {
    some(:nudge(:deduction(found))) => @aid = :reasoning(found)
    some(:nudge(hint)) => shade(hint.advice())
    some(:reasoning(found)) => shade(found.shading)
    else => {
      hint = find_hint(@survey) else return
      @tide = hint.tide() else @tide
      @cursor = hint.advice().cell
      @aid = :nudge(hint)
    }
  }
}

// This is a click on a cell, as the keyboard makes it.
pub fn dab(cell: Cell, mark: Mark) {
  if @is_won { return }
  shade(Shading { cell, mark: if @survey.chart[cell] == mark { :unknown } else { mark } })
}

fn shade(shading: Shading) {
  if not begin_shading() { return }
  before = @survey.chart
  @history.change(edit @survey, it => {
    it.shade(shading.cell, shading.mark)
    it.finish_move(before, @has_auto_wall)
  })

  save()
}

// A reason that's on show is acted out. Catching up with another tab may first put it away.
pub fn begin_trial() {
  if @is_in_trial or @is_won { return }
  end_drag()
  on_show = @aid.take()
  @history.change(edit @survey, it => {
    it.begin_trial()
    if on_show is some(:reasoning(found)) { act_out(edit it, found) }
  })

  // Some conflicts raise no flag, and then only the sentence says what's wrong.
  if on_show is some(:reasoning(found)) and words.trouble(@report, @tide) is none {
    @aid = :acted_out(found)
  }

  save()
}

// This only ends the trial on show, which another tab may turn out to have changed. Rule out can
// turn a cell hollow, but it builds no wall, since it must change just one cell of ink.
pub fn end_trial(ending: Ending) {
  if not @survey.can_end_trial(ending) { return }
  on_show = @survey
  @saved.read_again()
  if @survey != on_show { return }
  begin_move()
  @history.change(edit @survey, it => it.end_trial(ending))
  save()
}

// The cursor stops at the board's edges.
pub fn move_cursor(column: Int, row: Int) {
  @cursor = cell_at(column.clamp(0, @cave.plan.width - 1), row.clamp(0, @row_count - 1))
    else panic("a cave is larger than the grid")
}

pub fn set_tide(wanted: Tide) { @tide = wanted }

pub fn pick_brush(mark: Mark) { @brush = mark }

pub fn set_auto_wall(is_on: Bool) { @auto_wall.set(is_on) }

pub fn other_brush() -> Mark {
  if @brush == :hollow { :rock } else { :hollow }
}

// A second finger is ignored for as long as the first is down.
pub fn press(pointer: Int, mark: Mark, x: F64, y: F64) {
  if @is_won or (@drag is some(drag) and drag.pointer != pointer) { return }
  if not begin_shading() { return }
  before = @survey
  stroke = @survey.begin_stroke(mark, x, y)
  @drag = Drag { pointer, stroke, before }
}

pub fn move(pointer: Int, x: F64, y: F64) {
  if edit @drag is some(drag) and drag.pointer == pointer {
    @survey.extend_stroke(edit drag.stroke, x, y)
    @aid = none
  }
}

pub fn release(pointer: Int) {
  if @drag?.pointer == pointer { end_drag() }
}

// The browser has taken the pointer for a gesture of its own, so the stroke wasn't meant.
pub fn abandon(pointer: Int) {
  if @drag?.pointer == pointer and @drag.take() is some(drag) { @survey = drag.before }
}

// A button that's let go while another window has the focus may never be reported.
task end_drag_on_blur {
  loop {
    await Window.wait_for(["blur"])
    end_drag()
  }
}

// Every move starts here, so this is where the page catches up with a save that it hasn't heard of.
// If `save` were the first to find that, the move would already have been made on the old chart.
fn end_drag() {
  @saved.read_again()
  @auto_wall.read_again()
  if @drag.take() is some(drag) and drag.before != @survey {
    @survey.finish_move(drag.before.chart, @has_auto_wall)
    @history.record(drag.before)
    save()
  }
}

fn begin_move() {
  end_drag()
  @aid = none
}

// Returns false if the trial turns out to be over, so that what was meant as pencil isn't inked.
fn begin_shading() -> Bool {
  was_in_trial = @is_in_trial
  begin_move()
  @is_in_trial or not was_in_trial
}

pub fn step_back() {
  if not @can_undo { return }
  begin_move()
  @history.undo(edit @survey)
  save()
}

pub fn step_forward() {
  if not @can_redo { return }
  begin_move()
  @history.redo(edit @survey)
  save()
}

pub fn ask_to_start_over() {
  end_drag()
  @asked_about = @survey
}

pub fn keep_chart() { @asked_about = none }

// Catching up with another tab may withdraw the question, so that comes first.
pub fn agree_to_start_over() {
  end_drag()
  if @asked_about.take() == @survey { clear_chart() }
}

// Only a solved chart is cleared without asking.
pub fn chart_again() {
  end_drag()
  if @is_won { clear_chart() }
}

fn clear_chart() {
  @aid = none
  @history.change(edit @survey, it => it = Survey(it.cave))
  save()
}
