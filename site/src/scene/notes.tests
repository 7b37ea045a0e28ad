import test_tabs { BoundingBox, BrowserTab, TestColor, css, wait }
import ../player { cell, go_to, label, open_game, open_with, stuck_survey }
import ../rules/atlas { atlas }
import ../rules/grid { cell_count }
import ../rules/samples { at }
import ../rules/survey { Survey }

type FakeLettering {}

FakeLettering is Lettering {
  fn write(self, _pen: Pen, _text: Str, _x: F64, _y: F64, _size: F64, _color: Str) {}
}

with test_tabs

// What one frame writes over the cliff, with its column and row, once the water has settled.
fn written() -> List<Text> {
  wait(1s)
  before = Lettering.write.calls.size
  wait(400ms)
  var notes = List<Text>()
  for call in Lettering.write.calls[before..] {
    (x, y) = (call.args.x.floor().to_fixed(0), call.args.y.floor().to_fixed(0))
    note = "{call.args.text} at {x},{y}{if call.args.color == "white" { "" } else { " in red" }}"
    if call.args.x > 0.0 and not notes.has(note) { notes.push(note) }
  }

  notes
}

test "the canvas has each blowhole's tally at the present tide" with Lettering = FakeLettering {} {
  set_time_limit(120s)
  tab = open_game()
  tab.drag(cell(3, 0), cell(3, 3))
  tab.drag(cell(1, 1), cell(0, 1))
  expect written() == ["3/11 at 1,0", "4/11 at 3,0"]
  tab.type("Tide", "1")
  expect written() == ["3/9 at 1,0", "3/9 at 3,0"]
  tab.type("Tide", "2")
  expect written() == ["3/2 at 1,0 in red", "2/4 at 3,0"]
}

test "five blowholes each have their own tally" with Lettering = FakeLettering {} {
  set_time_limit(120s)
  tab = open_game()
  go_to(tab, "Five Pipers")
  tab.click(cell(8, 1))
  expect written() == ["1/3 at 0,1", "1/3 at 2,1", "1/5 at 5,0", "2/4 at 8,0", "1/2 at 10,1"]
}

test "just the hollows that are cut off have a mark" with Lettering = FakeLettering {} {
  set_time_limit(120s)
  tab = open_game()
  tab.click(cell(4, 2))
  for (column, row) in [(0, 0), (2, 0), (1, 1)] { tab.right_click(cell(column, row)) }
  expect written() == ["1/11 at 1,0 in red", "1/11 at 3,0", "! at 1,0"]
}

test "a tally is really inked, in white and then in red" {
  set_time_limit(120s)
  tab = open_game()
  tab.type("Tide", "2")
  calm = ink(tab)
  expect calm.any(is_white) and not calm.any(is_red)
  tab.drag(cell(1, 1), cell(0, 1))
  flagged = ink(tab)
  expect flagged.any(is_red) and not flagged.any(is_white)
}

// The colors on three lines through the middle of blowhole A.
fn ink(tab: BrowserTab) -> List<TestColor> {
  wait(1s)
  box = tab.bounding_box(cell(1, 0))
  (x, y) = (box.x + box.width / 2.0, box.y + box.height / 2.0)
  List.filled_by(
    75,
    i => tab.color_at(css("#scene"), x + F64(i / 3 - 12), y + F64(3 * (i % 3 - 1))),
  )
}

fn is_white(color: TestColor) -> Bool { color.g > 200 and color.b > 200 }
fn is_red(color: TestColor) -> Bool { color.r > 200 and color.g < 160 }

table color_words(red: Int, green: Int, blue: Int) -> Str {
  229 | 57  | 43  => ", cut off from the sea"
  255 | 210 | 31  => ", ringed"
  28  | 33  | 64  => ", small hollow mark"
  158 | 97  | 64  => ", small rock mark"
  255 | 200 | 87  => ", A's air could reach here"
  255 | 156 | 194 => ", B's air could reach here"
  _   | _   | _   => ""
}

// What a cell's label should add, going by the canvas alone. A shaded cell's middle is left out,
// since it may have a small mark's color.
fn symbols_seen(tab: BrowserTab, column: Int, row: Int, is_unknown: Bool) -> Text {
  box = tab.bounding_box(cell(column, row))
  var seen = ""
  for (x, y, colors) in [(0.69, 0.8, "cut off"), (0.05, 0.5, "ringed"), (0.5, 0.5, "")] {
    color = tab.color_at(css("#scene"), box.x + box.width * x, box.y + box.height * y)
    words = color_words(color.r, color.g, color.b)
    if words.contains(colors) and (is_unknown or not colors.is_empty()) { seen.add(words) }
  }

  seen
}

test "each cell's label tells of just the symbols that the canvas has in it" {
  set_time_limit(180s)
  (level, buttons) = each(
    (0, "Hint;A at low tide: 11, too little room;B at high tide: 4;Hint;Clear it;Undo"),
    (18, "Hint;Explain;Shade it"),  // Its small marks are rock, and the next cave's are hollows.
    (23, "Hint;Explain;B at high tide: 5"),
  )

  tab = open_with(level, if level == 0 { walled_twins() } else { stuck_survey(level) })
  tab.set_reduced_motion(true)
  plan = atlas[level].cave.plan
  for button in buttons.split(';') {
    tab.click(button)
    wait(600ms)
    for row in 0..=plan.waterlines.low {
      for column in 0..plan.width {
        told = label(tab, column, row)
        (contents, _) = (told.cut_text(": ").1 else "").cut(',')
        added = told.split_text(", ")
          .list()[2..]
          .filter(part => part != "given" and not part.starts_with("with "))
        expect (told, added.map(part => ", {part}").join(""))
          == (told, symbols_seen(tab, column, row, contents == "unknown"))
      }
    }
  }
}

// Rock has cut off blowhole A, and a hollow beside it.
fn walled_twins() -> Survey {
  var survey = Survey(atlas[0].cave)
  for (column, row) in [(2, 0), (2, 1), (1, 2), (0, 2)] { survey.shade(at(column, row), :rock) }
  survey.shade(at(0, 1), :hollow)
  survey
}

// In the widest cave, two rows each have ink and pencil of both kinds. High tide floods the second.
fn pencilled_leviathan(guess: Cell) -> Survey {
  var survey = Survey(atlas[23].cave), pencil = [Mark.unknown; cell_count]
  for row in [3, 6] {
    for column, mark in [Mark.rock, Mark.hollow] {
      pencil[at(column + 3, row)] = mark
      survey.shade(at(column + 5, row), mark)
    }
  }

  survey.resumed(pencil, guess)
}

// What the canvas has in a cell, going only by light and dark. Hatching is pale stripes across the
// cell's top, and the guess is solid white in the middle too.
fn pencil_seen(tab: BrowserTab, column: Int, row: Int) -> Text {
  box = tab.bounding_box(cell(column, row))
  pixels = (box.width * 0.8).to_int_clamped(0, 100)
  across = List.filled_by(pixels, pixel => lightness(tab, box, 0.1 + F64(pixel) / box.width, 0.17))
  var stripes = 0, was_dark = false
  for light in across {
    if light > 175 and was_dark { stripes += 1 }
    if light > 175 or light < 140 { was_dark = light < 140 }
  }

  is_solid = [0.4, 0.5, 0.6].all(x => lightness(tab, box, x, 0.5) > 240)
  "{if stripes >= 2 { ", pencil" } else { "" }}{if is_solid { ", the guess" } else { "" }}"
}

fn lightness(tab: BrowserTab, box: BoundingBox, x: F64, y: F64) -> Int {
  color = tab.color_at(css("#scene"), box.x + box.width * x, box.y + box.height * y)
  (3 * color.r + 6 * color.g + color.b) / 10
}

test "pencil and the guess show without color, wet or dry, in the smallest cells and in large ones" {
  set_time_limit(180s)
  guess = each(at(3, 3), at(4, 3), at(3, 6), at(4, 6))
  tab = open_with(23, pencilled_leviathan(guess))
  tab.set_reduced_motion(true)
  for (width, height) in [(320, 640), (1000, 800)] {
    tab.resize(width, height)
    wait(600ms)
    for row in [3, 6] {
      for i, mark in ["rock", "hollow", "rock", "hollow", "unknown"] {
        column = i + 3
        added = if at(column, row) == guess {
          ", pencil, the guess"
        } else if column < 5 {
          ", pencil"
        } else {
          ""
        }

        expect label(tab, column, row) == "Row {row + 1}, column {column + 1}: {mark}{added}"
        expect (width, column, row, pencil_seen(tab, column, row))
          == (width, column, row, "{added}")
      }
    }
  }
}
