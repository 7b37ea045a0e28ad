// The game in progress, and the moves that change it.
import storage
import extra/undo
import ./rules/atlas { atlas }
import ./rules/cave { Tide }
import ./rules/chart { Mark, filled_in, opposite }
import ./rules/deduce { Deduction, Shading, shaded }
import ./rules/grid { Cell, cell_at }
import ./rules/hint { Aid, act_out, find_hint }
import ./rules/logbook { Logbook }
import ./rules/report { report_on }
import ./rules/survey { Ending, Stroke, Survey }
import ./words

// A stroke that's under way. It remembers the survey from before, to undo or abandon it in one go.
data HeldStroke { pointer: Int, stroke: Stroke, before: Survey }

live saved = storage.slot("sea-cave", Logbook {}, on.outside_change: follow_other_tab())
pub live logbook = @saved.value

live auto_wall = storage.slot("sea-cave-auto-wall", false)
pub live has_auto_wall = @auto_wall.value

// The open cave's position in the atlas.
pub var cave_index = atlas.find_where(entry => entry.name == @logbook.open_cave) else 0
pub var survey = @logbook.survey_of(atlas[@cave_index])
pub var brush = Mark.hollow
pub var tide = Tide.high
pub var aid: Aid? = none

// The keyboard's place on the board.
pub var cursor = atlas[@cave_index].cave.first_free_cell()

var history = undo.History<Survey>.new()
var under_way: HeldStroke? = none

// The chart that Start over is asking about, while its question is up.
var asked_about: Survey? = none

pub live entry = atlas[@cave_index]
pub live cave = @survey.cave
pub live chart = if @is_won { filled_in(@survey.chart) } else { @survey.chart }
pub live row_count = @cave.waterline(:low) + 1
pub live is_blank = @survey.is_blank()
pub live is_in_trial = @survey.trial is not none
pub live is_stroking = @under_way is not none
pub live is_asking = @asked_about is not none

// A stroke that has shaded something counts as the latest move, though it isn't in the history yet.
live has_stroked = @under_way is some(held) and held.before != @survey
pub live can_undo = @has_stroked or @history.can_undo()
pub live can_redo = not @has_stroked and @history.can_redo()

pub live report = report_on(@survey)

// A stroke may pass through the answer on its way to something else, so it has to end first.
pub live is_won = @report.is_solved and @under_way is none

// All that's proved of a hint is about the chart that it was found for, so it mustn't outlast that.
tested claim if @aid is some(:nudge(hint)) { find_hint(@survey) == hint }
tested claim if @aid is some(:reasoning(found)) { find_hint(@survey) == some(:deduction(found)) }

tested claim if @aid is some(:acted_out(found)) {
  guess = Shading { ..found.shading, mark: opposite(found.shading.mark) }
  @is_in_trial and @survey.chart == shaded(@survey.ink(), [guess] + found.small_marks)
}

// A hint would give the guess away, and a cave is only charted in ink.
tested claim if @is_in_trial {
  not @is_won and @aid is none | some(:inspection(_) | :acted_out(_))
}

// Charts are saved by the entry's name, so one from another cave would overwrite this cave's.
tested claim @survey.cave == @entry.cave

// Apart from a stroke that's under way, the chart on show is the one in the logbook.
tested claim @logbook.survey_of(@entry) == (@under_way?.before else @survey)

// The question never outlasts its chart, so agreeing can't clear any other.
tested claim if @asked_about is some(asked) { asked == @survey }

// What every move does
//
// 1. If it's off, it returns at once, so that it neither ends a stroke nor puts a hint away.
// 2. It calls `catch_up_and_end_stroke`, after which the chart may not be the one that was on show.
// 3. If it still applies, it calls `make_move`. A stroke goes on until `end_stroke` instead.

// What a press relies on. Most suit whatever the chart turns out to be.
type Premise =
  | any_chart
  | chart_on_show
  | pencil_stays_pencil  // If a trial is on show, it isn't over.

// Another tab may have saved without this one hearing. If `save` were the first to find that, the
// move would already have been made on the old chart. Returns false if the premise no longer holds.
fn catch_up_and_end_stroke(premise: Premise = :any_chart) -> ignorable Bool {
  on_show = @survey
  @saved.read_again()
  if premise == :chart_on_show and @survey != on_show { return false }
  @auto_wall.read_again()
  end_stroke()
  is_trial_over = on_show.trial is not none and not @is_in_trial
  not (premise == :pencil_stays_pencil and is_trial_over)
}

type Move =
  | shade(Shading)
  | begin_trial(reason: Deduction?)
  | end_trial(Ending)
  | clear
  | undo
  | redo

// A move puts any hint away, is one step for Undo and Redo, and is saved. Only shading is finished
// with a wall. Rule out can turn a cell hollow too, but it must change just one cell of ink.
fn make_move(move: Move) {
  @aid = none
  match move {
    :shade(shading) => @history.change(edit @survey, it => {
      before = it.chart
      it.shade(shading.cell, shading.mark)
      it.finish_move(before, @has_auto_wall)
    })
    :begin_trial(reason) => @history.change(edit @survey, it => {
      it.begin_trial()
      if reason is some(found) { act_out(edit it, found) }
    })
    :end_trial(ending) => @history.change(edit @survey, it => it.end_trial(ending))
    :clear => @history.change(edit @survey, it => it = Survey(it.cave))
    :undo => @history.undo(edit @survey)
    :redo => @history.redo(edit @survey)
  }

  save()
}

fn save() {
  (name, charted) = (@entry.name, @survey)
  @saved.change(it => it.write(name, charted))
}

// The history is dropped, or Undo would wipe out what was done in the other tab.
fn follow_other_tab() {
  theirs = @logbook.survey_of(@entry)
  if theirs == (@under_way?.before else @survey) { return }
  @survey = theirs
  @under_way = none
  @aid = none
  @asked_about = none
  @history.clear()
}

// Shading

// This is a click on a cell, as the keyboard makes it. It goes by the mark that was on show.
pub fn dab(cell: Cell, mark: Mark) {
  if @is_won { return }
  shading = Shading { cell, mark: if @survey.chart[cell] == mark { :unknown } else { mark } }
  if catch_up_and_end_stroke(:pencil_stays_pencil) { make_move(:shade(shading)) }
}

// A second finger is ignored for as long as the first is down.
pub fn begin_stroke(pointer: Int, mark: Mark, x: F64, y: F64) {
  if @is_won or (@under_way is some(held) and held.pointer != pointer) { return }
  if not catch_up_and_end_stroke(:pencil_stays_pencil) { return }
  @aid = none
  before = @survey
  stroke = @survey.begin_stroke(mark, x, y)
  @under_way = HeldStroke { pointer, stroke, before }
}

pub fn extend_stroke(pointer: Int, x: F64, y: F64) {
  if edit @under_way is some(held) and held.pointer == pointer {
    @survey.extend_stroke(edit held.stroke, x, y)
    @aid = none
  }
}

pub fn release_stroke(pointer: Int) {
  if @under_way?.pointer == pointer { catch_up_and_end_stroke() }
}

// A button that's let go while another window has the focus may never be reported.
task release_on_blur {
  loop {
    await Window.wait_for(["blur"])
    catch_up_and_end_stroke()
  }
}

// The browser has taken the pointer for a gesture of its own, so the stroke wasn't meant.
pub fn abandon_stroke(pointer: Int) {
  if @under_way?.pointer == pointer and @under_way.take() is some(held) { @survey = held.before }
}

// A stroke's cells are already shaded, so this only has to finish it as a move.
fn end_stroke() {
  if @under_way.take() is some(held) and held.before != @survey {
    @survey.finish_move(held.before.chart, @has_auto_wall)
    @history.record(held.before)
    save()
  }
}

// Hints

// Each call gives more away: first the cell, then the reason, and then the move itself.
pub fn ask_for_hint() {
  if @is_in_trial { return }
  catch_up_and_end_stroke()

  // By now another tab may have begun a trial, or it or a stroke may have solved the cave.
  if @is_in_trial or @is_won { return }
  match copy @aid {
    some(:nudge(:deduction(found))) => @aid = :reasoning(found)
    some(:nudge(hint)) => make_move(:shade(hint.advice()))
    some(:reasoning(found)) => make_move(:shade(found.shading))
    else => {
      hint = find_hint(@survey) else return
      @tide = hint.tide() else @tide
      @cursor = hint.advice().cell
      @aid = :nudge(hint)
    }
  }
}

// Pressing the same reading again puts it away.
pub fn inspect(blowhole: Int, wanted: Tide) {
  is_repeat = @aid == some(:inspection(blowhole)) and @tide == wanted
  @aid = if is_repeat { none } else { some(:inspection(blowhole)) }
  @tide = wanted
}

// Trials

// A reason that's on show is acted out. Catching up with another tab may first put it away.
pub fn begin_trial() {
  if @is_in_trial or @is_won { return }
  catch_up_and_end_stroke()
  reason = if copy @aid is some(:reasoning(found)) { some(found) } else { none }
  make_move(:begin_trial(reason))

  // Some clashes raise no flag, and then only the sentence says what's wrong.
  if reason is some(found) and words.trouble(@report, @tide) is none { @aid = :acted_out(found) }
}

pub fn end_trial(ending: Ending) {
  if not @survey.can_end_trial(ending) { return }
  if catch_up_and_end_stroke(:chart_on_show) { make_move(:end_trial(ending)) }
}

// Undo and Redo

pub fn undo() {
  if not @can_undo { return }
  catch_up_and_end_stroke()
  make_move(:undo)
}

pub fn redo() {
  if not @can_redo { return }
  catch_up_and_end_stroke()
  make_move(:redo)
}

// Starting over

pub fn ask_to_start_over() {
  catch_up_and_end_stroke()
  @asked_about = @survey
}

pub fn keep_chart() { @asked_about = none }

// Catching up with another tab may withdraw the question, so that comes first.
pub fn agree_to_start_over() {
  catch_up_and_end_stroke()
  if @asked_about.take() == @survey { make_move(:clear) }
}

// Only a solved chart is cleared without asking.
pub fn chart_again() {
  catch_up_and_end_stroke()
  if @is_won { make_move(:clear) }
}

// The cave and the settings, which aren't moves

pub fn open_cave(wanted: Int) {
  catch_up_and_end_stroke()
  @aid = none
  if wanted == @cave_index { return }
  @cave_index = wanted
  @survey = @logbook.survey_of(@entry)
  @history.clear()
  @tide = :high
  @brush = :hollow
  @cursor = @cave.first_free_cell()
  @saved.change(it => it.open_cave = atlas[wanted].name)
}

// The cursor stops at the board's edges.
pub fn move_cursor(column: Int, row: Int) {
  @cursor = cell_at(column.clamp(0, @cave.plan.width - 1), row.clamp(0, @row_count - 1))
    else panic("a cave is larger than the grid")
}

pub fn set_tide(wanted: Tide) { @tide = wanted }

pub fn set_auto_wall(is_on: Bool) { @auto_wall.set(is_on) }

pub fn pick_brush(mark: Mark) { @brush = mark }

pub fn other_brush() -> Mark { opposite(@brush) }
