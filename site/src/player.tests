// What the page tests do and see, in a player's terms. In every page test, a cell is given as
// (row, column), counting from 1, as it is in the cells' labels.
import json
import test_tabs { BoundingBox, BrowserTab, TestColor, css, open_tab, wait }
import ./rules/atlas { atlas }
import ./rules/cave { Tide }
import ./rules/deduce { direct_deductions }
import ./rules/grid { Cell, cell_at }
import ./rules/logbook { Logbook }
import ./rules/survey { Survey }
import ./scene/outline { Point }

// Opening the game

// The first cave, The Twins, is this. High tide floods its third row, and middle tide its fourth.
//
//     #^#^.
//     #.#..
//     #...#
//     ###..
//     ####.
//
// This opens it as a newcomer finds it, at high tide.
pub fn first_visit() -> BrowserTab {
  tab = open_tab("/")
  tab.resize(1000, 700)
  tab.set_frame_rate(5)
  tab
}

// This opens it at low tide, where no cell that can be shaded is under water.
pub fn open_game() -> BrowserTab {
  tab = first_visit()
  choose_tide(tab, :low)
  tab
}

// This opens a cave whose chart was begun on an earlier visit.
pub fn open_with(cave_index: Int, survey: Survey) -> BrowserTab {
  var logbook = Logbook { open_cave: atlas[cave_index].name }
  logbook.write(atlas[cave_index].name, survey)
  tab = open_game()
  tab.store(:local, "sea-cave", json.encode(logbook))
  tab.reload()
  tab
}

// A cave on the far cliffs, shaded as far as counting alone can take it.
pub fn stuck_survey(cave_index: Int) -> Survey {
  var survey = Survey(atlas[cave_index].cave)
  loop {
    found = direct_deductions(survey.cave, survey.chart)
    if found.is_empty() { return survey }
    for deduction in found { survey.shade(deduction.shading.cell, deduction.shading.mark) }
  }
}

// Reading the page

// The number by which the rules know a cell.
pub fn cell_number(row: Int, column: Int) -> Cell {
  cell_at(column - 1, row - 1) else panic("off the grid")
}

pub fn cell(row: Int, column: Int) -> Text { css("#cell-{cell_number(row, column)}") }

pub fn label(tab: BrowserTab, row: Int, column: Int) -> Text {
  tab.attribute(cell(row, column), "aria-label") else ""
}

// What a cell's label says after its row and column.
pub fn contents(tab: BrowserTab, row: Int, column: Int) -> Text {
  label(tab, row, column).cut_text(": ").1 else panic("the cell has no label")
}

// One row of the chart, as a screen reader is told it, in a drawing's symbols.
pub fn row_marks(tab: BrowserTab, row: Int) -> Text {
  var marks = ""
  for column in 1..=tab.count(css("[role=row]:first-child > *")) {
    marks.add(match contents(tab, row, column).cut(',').0 {
      "unknown" => "?"
      "hollow" => "."
      "rock" => "#"
      "sky" => " "
      else => "^"
    })
  }

  marks
}

// How many cells have these words in their labels.
pub fn count_labels(tab: BrowserTab, words: Str) -> Int {
  tab.count(css("[role=gridcell][aria-label*='{words}']"))
}

// The label of the cell that a screen reader is told is the keyboard's place.
pub fn place(tab: BrowserTab) -> Text {
  id = tab.attribute("The cliff", "aria-activedescendant") else panic("the board has no place")
  tab.attribute(css("#{id}"), "aria-label") else panic("the cell has no label")
}

pub fn title(tab: BrowserTab) -> Text { tab.texts(css("main > header h2")).join("") }

pub fn tide(tab: BrowserTab) -> Text { tab.attribute("Tide", "aria-valuetext") else "" }

pub fn brush(tab: BrowserTab) -> Text { tab.texts(css(".brushes [aria-pressed=true]")).join("") }

// How many readings are flagged.
pub fn flags(tab: BrowserTab) -> Int { tab.count(css(".too_much, .too_little")) }

pub fn remark(tab: BrowserTab) -> Text { tab.texts(css(".remark [role=status]")).join("") }

pub fn is_charted(tab: BrowserTab) -> Bool { remark(tab).starts_with("Charted!") }

pub fn tip(tab: BrowserTab) -> Text { tab.texts(css(".tip")).join("") }

// What a reload would find.
pub fn saved_logbook(tab: BrowserTab) -> Logbook {
  json.decode<Logbook>(tab.stored(:local, "sea-cave") else "\{}")
}

// Reading the canvas

pub fn cell_box(tab: BrowserTab, row: Int, column: Int) -> BoundingBox {
  tab.bounding_box(cell(row, column))
}

pub fn top_of_row(tab: BrowserTab, row: Int) -> F64 { cell_box(tab, row, 1).y }

// A point of the window. `across` and `down` run from 0 to 1 over the box, and may go beyond it.
pub fn point_in(box: BoundingBox, across: F64 = 0.5, down: F64 = 0.5) -> Point {
  Point { x: box.x + box.width * across, y: box.y + box.height * down }
}

pub fn canvas_color(tab: BrowserTab, x: F64, y: F64) -> TestColor {
  tab.color_at(css("#scene"), x, y)
}

pub fn color_in(
  tab: BrowserTab,
  box: BoundingBox,
  across: F64 = 0.5,
  down: F64 = 0.5,
) -> TestColor {
  Point { x, y } = point_in(box, across, down)
  canvas_color(tab, x, y)
}

// Playing

// This uses the slider's input, which keeps the focus.
pub fn choose_tide(tab: BrowserTab, wanted: Tide) { tab.type("Tide", "{Int(wanted)}") }

pub fn cave_button(cave: Str) -> Text { css(".cave", showing: cave) }

// With `listed_as`, such as "Begun", the test fails unless that's what Caves calls it.
pub fn go_to(tab: BrowserTab, cave: Str, listed_as: Str? = none) {
  tab.click("Caves")
  tab.click(if listed_as is some(standing) { "{cave}: {standing}" } else { cave_button(cave) })
}

// Digs every hollow of The Twins but the last, which is at (4, 5).
pub fn almost_solve(tab: BrowserTab) {
  tab.drag(cell(1, 2), cell(3, 2))
  tab.drag(cell(1, 4), cell(4, 4))
  tab.drag(cell(1, 5), cell(2, 5))
  tab.click(cell(3, 3))
}

pub fn solve(tab: BrowserTab) {
  almost_solve(tab)
  tab.click(cell(4, 5))
}

// Clicks each cell in turn.
pub fn dig(tab: BrowserTab, cells: [(Int, Int)]) {
  for (row, column) in cells { tab.click(cell(row, column)) }
}

// This solves The Twins with a move for each hollow, and ends at (4, 5) too.
pub fn solve_by_clicks(tab: BrowserTab) {
  dig(tab, [(2, 2), (3, 2), (2, 4), (3, 4), (4, 4), (1, 5), (2, 5), (3, 3), (4, 5)])
}

// A stroke that's made a step at a time lands this many pixels in from each cell's corner.
const inset = 20.0

pub fn move_mouse(tab: BrowserTab, row: Int, column: Int) {
  tab.point_at(cell(row, column), inset, inset)
}

pub fn hold_mouse(tab: BrowserTab, row: Int, column: Int) {
  move_mouse(tab, row, column)
  tab.pointer_down()
}

pub fn hold_finger(tab: BrowserTab, row: Int, column: Int, finger: Int = 1) {
  tab.finger_down(cell(row, column), inset, inset, finger: finger)
}

pub fn move_finger(tab: BrowserTab, row: Int, column: Int, finger: Int = 1) {
  tab.finger_move(cell(row, column), inset, inset, finger: finger)
}

pub type Pointer = mouse | finger

// The second press is at the same point, whatever the first has put there.
pub fn press_twice(tab: BrowserTab, target: Str, pointer: Pointer) {
  wait_out_double_press()
  tab.hover(target)
  first = point_in(tab.bounding_box(target))
  if pointer == :mouse {
    tab.double_click(target)
  } else {
    tab.tap(target)
    wait(150ms)
    front = if tab.count(css("dialog")) > 0 { css("dialog") } else { css("main") }
    corner = tab.bounding_box(front)
    tab.finger_down(front, first.x + 6.0 - corner.x, first.y - 6.0 - corner.y)
    tab.finger_up()
  }

  wait_out_double_press()
}

// Waiting

// After this, the next press isn't taken for the second half of a double click or tap.
pub fn wait_out_double_press() { wait(600ms) }

// This gives the page three frames, at the rate that `open_game` sets.
pub fn let_it_draw() { wait(600ms) }
