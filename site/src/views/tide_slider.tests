// The tide's slider, and the pole and the float that the canvas draws under it.
import test_tabs { BrowserTab, TestColor, css, wait }
import ../player {
  Pointer, canvas_color, cell, cell_box, choose_tide, go_to, let_it_draw, open_game, place,
  point_in, solve, tide, top_of_row,
}
import ../rules/atlas { atlas }
import ../scene/outline { Point }

with test_tabs

// Points to the pole, so many pixels below the top of a row.
fn point_at_pole(tab: BrowserTab, row: Int, down: F64) {
  pole = tab.bounding_box("Tide")
  tab.point_at("Tide", pole.width / 2.0, top_of_row(tab, row) + down - pole.y)
}

fn click_pole(tab: BrowserTab, row: Int, down: F64) {
  point_at_pole(tab, row, down)
  tab.pointer_down()
  tab.pointer_up()
}

// This opens it on a phone, at middle tide.
fn open_limpet_hole() -> BrowserTab {
  tab = open_game()
  tab.resize(390, 800)
  go_to(tab, "Limpet Hole")
  choose_tide(tab, :middle)
  wait(1s)
  tab
}

test "the pole has a plate at each waterline, and its float at the tide's" {
  tab = open_game()
  wait(2s)
  pole = tab.bounding_box("Tide")
  [high, middle, low] = [3, 4, 5].map(row => {
    canvas_color(tab, pole.x + 18.0, top_of_row(tab, row) + 7.0)
  }) else panic("there are three tides")

  expect high.b > 220 and high.r > 240 and middle == high
  expect low.r > 190 and low.b < 60
}

test "the float can be dragged to each waterline" {
  tab = open_game()
  slider = tab.bounding_box("Tide")
  var tides = List<Text>()
  for row in [5, 4, 3, 5] {
    tab.point_at("Tide", 28.0, top_of_row(tab, row) - slider.y)
    if tides.is_empty() { tab.pointer_down() }
    tides.push(tide(tab))
  }

  tab.pointer_up()
  expect tides == ["Low", "Middle", "High", "Low"]
}

test "a press below the float's middle leaves the tide alone, and one on Low sets it" {
  tab = open_limpet_hole()
  click_pole(tab, 5, 14.0)
  expect tide(tab) == "Middle"
  click_pole(tab, 6, 0.0)
  expect tide(tab) == "Low"
}

// The float is red with a pale rim, and a name's plate is a shade darker than that rim.
const float_colors = [
  TestColor { r: 207, g: 63, b: 34, a: 255 },
  TestColor { r: 255, g: 246, b: 232, a: 255 },
]

const name_colors = [TestColor { r: 253, g: 246, b: 230, a: 255 }]

// The highest and the lowest pixels that have one of these colors, on the pole and on each side.
fn edges(tab: BrowserTab, colors: [TestColor], top: F64, bottom: F64) -> List<Point> {
  pole = tab.bounding_box("Tide")
  heights = List.filled_by((bottom - top).to_int_clamped(0, 1000), i => top.floor() + F64(i) + 0.5)
  var found = List<Point>()
  for across in [-21.0, 0.0, 15.0] {
    x = (point_in(pole).x + across).floor() + 0.5
    for ys in [heights, heights.reversed()] {
      y = ys.first_where(y => colors.has(canvas_color(tab, x, y))) else continue
      found.push(Point { x, y })
    }
  }

  found
}

fn tide_after_click(tab: BrowserTab, point: Point) -> Text {
  tab.point_at(css("main"), point.x, point.y)
  tab.pointer_down()
  tab.pointer_up()
  tide(tab)
}

fn rest_at(tab: BrowserTab, wanted: Tide) {
  choose_tide(tab, wanted)
  wait(200ms)
}

// The first cave to have each spacing of the waterlines.
fn differently_spaced() -> List<Int> {
  var caves = Map<(Int, Int), Int>()
  for cave_index, entry in atlas {
    lines = entry.cave.plan.waterlines
    _ = caves.get_or_insert((lines.middle - lines.high, lines.low - lines.middle), cave_index)
  }

  caves.values()
}

// The canvas says where the float and the names are. The first window has the smallest cells, and
// in it the float covers part of a name.
test "a press on the float keeps the tide, and one on a name sets it, wherever they're drawn" {
  set_time_limit(180s)
  entry = atlas[each(differently_spaced())]
  (width, height) = each((568, 320), (390, 800), (1280, 900))
  tab = open_game()
  tab.set_reduced_motion(true)
  go_to(tab, entry.name)
  tab.resize(width, height)
  let_it_draw()
  lines = Tide.all.map(stop => top_of_row(tab, entry.cave.waterline(stop) + 1))
  for start in Tide.all {
    rest_at(tab, start)
    float = edges(tab, float_colors, lines[Int(start)] - 24.0, lines[Int(start)] + 24.0)
    expect float.size == 6
    for point in float {
      expect (point, tide_after_click(tab, point)) == (point, start.title)
    }

    for other in Tide.all.filter(other => other != start) {
      name = edges(tab, name_colors, lines[Int(other)] - 10.0, lines[Int(other)] + 10.0)
      expect name.size == 6
      for point in name {
        expect (point, tide_after_click(tab, point)) == (point, other.title)
        rest_at(tab, start)
      }
    }
  }
}

// It passes the other tides' names on its way, and a solved cave's float is seldom at rest.
test "a press on the float keeps the tide while the float is still on its way" {
  set_time_limit(120s)
  tab = open_game()
  (is_solved, pause) = each((false, 100ms), (true, 300ms))
  if is_solved { solve(tab) }
  rest_at(tab, :low)
  wait(2s)
  tab.set_frame_rate(20)
  wait(200ms)
  choose_tide(tab, :high)
  wait(pause)
  (high, low) = (top_of_row(tab, 3), top_of_row(tab, 5))
  float = edges(tab, float_colors[..1], high + 30.0, low)
  expect float.size == 6
  for point in float { expect tide_after_click(tab, point) == "High" }
}

// In Limpet Hole the waterlines are 2, 4 and 5 cells down, so halfway between them is 3 and 4.5.
test "a dragged float goes to the waterline that's nearest its middle, wherever it's held" {
  set_time_limit(120s)
  is_finger = each(false, true)
  tab = open_limpet_hole()
  (pole, top) = (tab.bounding_box("Tide"), cell_box(tab, 1, 1))
  var tides = List<Text>()
  for level in [4.0, 4.05, 4.4, 4.6, 9.0, 3.1, 2.9, -1.0, 4.0] {
    y = point_in(top, down: level).y + 14.0 - pole.y
    if not is_finger {
      tab.point_at("Tide", 28.0, y)
      if tides.is_empty() { tab.pointer_down() }
    } else if tides.is_empty() {
      tab.finger_down("Tide", 28.0, y)
    } else {
      tab.finger_move("Tide", 28.0, y)
    }

    tides.push(tide(tab))
  }

  if is_finger { tab.finger_up() } else { tab.pointer_up() }
  expect tides == ["Middle", "Middle", "Middle", "Low", "Low", "Middle", "High", "High", "Middle"]
  point_at_pole(tab, 3, 0.0)
  expect tide(tab) == "Middle" and tab.value("Tide") == "1"
}

test "a second finger on the pole neither sets the tide nor ends the first one's drag" {
  tab = open_limpet_hole()
  pole = tab.bounding_box("Tide")
  (high, middle, low) = (top_of_row(tab, 3), top_of_row(tab, 5), top_of_row(tab, 6))
  tab.finger_down("Tide", 28.0, middle - pole.y)
  tab.finger_down("Tide", 28.0, high - pole.y, finger: 2)
  tab.finger_up(finger: 2)
  expect tide(tab) == "Middle"
  tab.finger_move("Tide", 28.0, low - pole.y)
  expect tide(tab) == "Low"
}

test "the float is let go when the page loses the focus" {
  tab = open_limpet_hole()
  point_at_pole(tab, 5, 0.0)
  tab.pointer_down()
  tab.hide()
  tab.show()
  point_at_pole(tab, 3, 0.0)
  expect tide(tab) == "Middle"
}

test "the slider's keys go on from a click on the pole" {
  tab = open_limpet_hole()
  tab.focus("The cliff")
  click_pole(tab, 6, 0.0)
  expect tab.is_focused("Tide")
  for (key, name) in [("up", "Middle"), ("up", "High"), ("down", "Middle"), ("home", "Low")] {
    tab.press(key)
    expect tide(tab) == name
  }
}

test "the arrows move the tide after a click on a name or the float, and shortcuts still work" {
  set_time_limit(120s)
  tab = open_game()
  tab.reload()
  tab.click(cell(2, 2))
  click_pole(tab, 4, 0.0)
  tab.press("up")
  expect tide(tab) == "High" and place(tab) == "Row 2, column 2: hollow"
  tab.press("ctrl+z")
  expect place(tab) == "Row 2, column 2: unknown"
  tab.reload()
  wait(1s)
  click_pole(tab, 3, 0.0)
  tab.press("down")
  expect tide(tab) == "Middle"
  tab.press("h")
  expect tab.is_visible("Explain")
}

// In The Twins the waterlines are 2, 3 and 4 cells down, and the pole runs on past them.
const pole_parts = [(0.7, Tide.high), (2.0, :high), (3.0, :middle), (4.0, :low), (5.9, :high)]

// The window ends just below each press, so most of the slider is out of sight for some of them.
test "any press on the pole gives the slider the keys, and never scrolls the page" {
  set_time_limit(180s)
  (pointer, is_dragged) = (each(Pointer.all), each(false, true))
  tab = open_game()
  tab.set_reduced_motion(true)
  for (level, name) in pole_parts {
    tab.resize(390, 400)
    tab.reload()
    wait(1s)
    (pole, top) = (tab.bounding_box("Tide"), cell_box(tab, 1, 1))
    (x, y) = (point_in(pole).x, point_in(top, down: level).y)
    if is_dragged { tab.focus("The cliff") }
    tab.resize(390, y.to_int_clamped(0, 400) + 4)
    if pointer == :mouse {
      tab.point_at(css("main"), x, y)
      tab.pointer_down()
      if is_dragged { tab.point_at(css("main"), x + 60.0, y) }
      tab.pointer_up()
    } else {
      tab.finger_down(css("main"), x, y)
      if is_dragged { tab.finger_move(css("main"), x + 60.0, y) }
      tab.finger_up()
    }

    expect (level, tab.is_focused("Tide"), tide(tab)) == (level, true, name.title)
    expect (level, cell_box(tab, 1, 1)) == (level, top)
    tab.press(if name == :high { "down" } else { "up" })
    expect (level, tide(tab)) == (level, if name == :middle { "High" } else { "Middle" })
    expect place(tab) == "Row 1, column 1: unknown"
  }
}
