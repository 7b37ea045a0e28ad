import test_tabs { BoundingBox, BrowserTab, TestColor, wait }
import ../player {
  canvas_color, cell, cell_box, cell_number, choose_tide, color_in, go_to, label, let_it_draw,
  open_game, open_with, point_in, stuck_survey,
}
import ../rules/atlas { atlas }
import ../rules/grid { cell_count }
import ../rules/survey { Survey }

type FakeLettering {}

FakeLettering is Lettering {
  fn write(self, _pen: Pen, _text: Str, _x: F64, _y: F64, _size: F64, _color: Str) {}
}

with test_tabs

// What one frame writes over the cliff, with its row and column, once the water has settled.
fn written() -> List<Text> {
  wait(1s)
  before = Lettering.write.calls.size
  wait(400ms)
  var notes = List<Text>()
  for call in Lettering.write.calls[before..] {
    (row, column) = (call.args.y.floor() + 1.0, call.args.x.floor() + 1.0)
    place = "({row.to_fixed(0)}, {column.to_fixed(0)})"
    note = "{call.args.text} at {place}{if call.args.color == "white" { "" } else { " in red" }}"
    if call.args.x > 0.0 and not notes.has(note) { notes.push(note) }
  }

  notes
}

test "the canvas has each blowhole's tally at the present tide" with Lettering = FakeLettering {} {
  set_time_limit(120s)
  tab = open_game()
  tab.drag(cell(1, 4), cell(4, 4))
  tab.drag(cell(2, 2), cell(2, 1))
  expect written() == ["3/11 at (1, 2)", "4/11 at (1, 4)"]
  choose_tide(tab, :middle)
  expect written() == ["3/9 at (1, 2)", "3/9 at (1, 4)"]
  choose_tide(tab, :high)
  expect written() == ["3/2 at (1, 2) in red", "2/4 at (1, 4)"]
}

test "five blowholes each have their own tally" with Lettering = FakeLettering {} {
  set_time_limit(120s)
  tab = open_game()
  go_to(tab, "Five Pipers")
  tab.click(cell(2, 9))
  expect written()
    == ["1/3 at (2, 1)", "1/3 at (2, 3)", "1/5 at (1, 6)", "2/4 at (1, 9)", "1/2 at (2, 11)"]
}

test "just the hollows that are cut off have a mark" with Lettering = FakeLettering {} {
  set_time_limit(120s)
  tab = open_game()
  tab.click(cell(3, 5))
  for (row, column) in [(1, 1), (1, 3), (2, 2)] { tab.right_click(cell(row, column)) }
  expect written() == ["1/11 at (1, 2) in red", "1/11 at (1, 4)", "! at (1, 2)"]
}

test "a tally is really inked, in white and then in red" {
  set_time_limit(120s)
  tab = open_game()
  choose_tide(tab, :high)
  calm = ink(tab)
  expect calm.any(is_white) and not calm.any(is_red)
  tab.drag(cell(2, 2), cell(2, 1))
  flagged = ink(tab)
  expect flagged.any(is_red) and not flagged.any(is_white)
}

// The colors on three lines through the middle of blowhole A.
fn ink(tab: BrowserTab) -> List<TestColor> {
  wait(1s)
  Point { x, y } = point_in(cell_box(tab, 1, 2))
  List.filled_by(75, i => canvas_color(tab, x + F64(i / 3 - 12), y + F64(3 * (i % 3 - 1))))
}

fn is_white(color: TestColor) -> Bool { color.g > 200 and color.b > 200 }
fn is_red(color: TestColor) -> Bool { color.r > 200 and color.g < 160 }

table color_words(red: Int, green: Int, blue: Int) -> Str {
  229 | 57  | 43  => ", cut off from the sea"
  255 | 210 | 31  => ", ringed"
  28  | 33  | 64  => ", small hollow mark"
  158 | 97  | 64  => ", small rock mark"
  255 | 200 | 87  => ", A's air could reach here"
  255 | 156 | 194 => ", B's air could reach here"
  _   | _   | _   => ""
}

// What a cell's label should add, going by the canvas alone. A shaded cell's middle is left out,
// since it may have a small mark's color.
fn symbols_seen(tab: BrowserTab, row: Int, column: Int, is_unknown: Bool) -> Text {
  box = cell_box(tab, row, column)
  var seen = ""
  for (x, y, colors) in [(0.69, 0.8, "cut off"), (0.05, 0.5, "ringed"), (0.5, 0.5, "")] {
    color = color_in(tab, box, across: x, down: y)
    words = color_words(color.r, color.g, color.b)
    if words.contains(colors) and (is_unknown or not colors.is_empty()) { seen.add(words) }
  }

  seen
}

test "each cell's label tells of just the symbols that the canvas has in it" {
  set_time_limit(180s)
  (cave_index, buttons) = each(
    (0, "Hint;A at low tide: 11, too little room;B at high tide: 4;Hint;Clear it;Undo"),
    (18, "Hint;Explain;Shade it"),  // Its small marks are rock, and the next cave's are hollows.
    (23, "Hint;Explain;B at high tide: 5"),
  )

  tab = open_with(
    cave_index,
    if cave_index == 0 { walled_twins() } else { stuck_survey(cave_index) },
  )
  tab.set_reduced_motion(true)
  plan = atlas[cave_index].cave.plan
  for button in buttons.split(';') {
    tab.click(button)
    let_it_draw()
    for row in 1..=plan.waterlines.low + 1 {
      for column in 1..=plan.width {
        told = label(tab, row, column)
        (contents, _) = (told.cut_text(": ").1 else "").cut(',')
        added = told.split_text(", ")
          .list()[2..]
          .filter(part => part != "given" and not part.starts_with("with "))
        expect (told, added.map(part => ", {part}").join(""))
          == (told, symbols_seen(tab, row, column, contents == "unknown"))
      }
    }
  }
}

// Rock has cut off blowhole A, and a hollow beside it.
fn walled_twins() -> Survey {
  var survey = Survey(atlas[0].cave)
  for (row, column) in [(1, 3), (2, 3), (3, 2), (3, 1)] {
    survey.shade(cell_number(row, column), :rock)
  }

  survey.shade(cell_number(2, 1), :hollow)
  survey
}

// In the widest cave, two rows each have ink and pencil of both kinds. High tide floods the second.
fn pencilled_leviathan(guess: Cell) -> Survey {
  var survey = Survey(atlas[23].cave), pencil = [Mark.unknown; cell_count]
  for row in [4, 7] {
    for i, mark in [Mark.rock, Mark.hollow] {
      pencil[cell_number(row, i + 4)] = mark
      survey.shade(cell_number(row, i + 6), mark)
    }
  }

  survey.resumed(pencil, guess)
}

// What the canvas has in a cell, going only by light and dark. Hatching is pale stripes across the
// cell's top, and the guess is solid white in the middle too.
fn pencil_seen(tab: BrowserTab, row: Int, column: Int) -> Text {
  box = cell_box(tab, row, column)
  pixels = (box.width * 0.8).to_int_clamped(0, 100)
  across = List.filled_by(pixels, pixel => lightness(tab, box, 0.1 + F64(pixel) / box.width, 0.17))
  var stripes = 0, was_dark = false
  for light in across {
    if light > 175 and was_dark { stripes += 1 }
    if light > 175 or light < 140 { was_dark = light < 140 }
  }

  is_solid = [0.4, 0.5, 0.6].all(x => lightness(tab, box, x, 0.5) > 240)
  "{if stripes >= 2 { ", pencil" } else { "" }}{if is_solid { ", the guess" } else { "" }}"
}

fn lightness(tab: BrowserTab, box: BoundingBox, x: F64, y: F64) -> Int {
  color = color_in(tab, box, across: x, down: y)
  (3 * color.r + 6 * color.g + color.b) / 10
}

test "pencil and the guess show without color, wet or dry, in the smallest cells and in large ones" {
  set_time_limit(180s)
  guess = each(cell_number(4, 4), cell_number(4, 5), cell_number(7, 4), cell_number(7, 5))
  tab = open_with(23, pencilled_leviathan(guess))
  tab.set_reduced_motion(true)
  for (width, height) in [(320, 640), (1000, 800)] {
    tab.resize(width, height)
    let_it_draw()
    for row in [4, 7] {
      for i, mark in ["rock", "hollow", "rock", "hollow", "unknown"] {
        column = i + 4
        added = if cell_number(row, column) == guess {
          ", pencil, the guess"
        } else if column < 6 {
          ", pencil"
        } else {
          ""
        }

        expect label(tab, row, column) == "Row {row}, column {column}: {mark}{added}"
        expect (width, row, column, pencil_seen(tab, row, column))
          == (width, row, column, "{added}")
      }
    }
  }
}
