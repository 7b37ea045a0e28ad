import test_tabs { BrowserTab, TestColor, css, wait }
import ../player { cell, go_to, open_game, solve, tide }
import ../rules/atlas { atlas }

with test_tabs

// Points to a place that's so many pixels from where the pole meets the top of a row.
fn point_at_pole(tab: BrowserTab, row: Int, across: F64, down: F64) {
  pole = tab.bounding_box("Tide")
  y = tab.bounding_box(cell(0, row)).y + down
  tab.point_at(css("main"), pole.x + pole.width / 2.0 + across, y)
}

fn click_pole(tab: BrowserTab, row: Int, across: F64, down: F64) {
  point_at_pole(tab, row, across, down)
  tab.pointer_down()
  tab.pointer_up()
}

test "a press below the float's middle leaves the tide alone, and one on Low sets it" {
  tab = open_game()
  tab.resize(390, 800)
  go_to(tab, "Limpet Hole")
  tab.type("Tide", "1")
  wait(1s)
  click_pole(tab, 4, 0.0, 14.0)
  expect tide(tab) == "Middle"
  click_pole(tab, 5, 0.0, 0.0)
  expect tide(tab) == "Low"
}

// The float is red with a pale rim, and a name's plate is a shade darker than that rim.
const float_colors = [
  TestColor { r: 207, g: 63, b: 34, a: 255 },
  TestColor { r: 255, g: 246, b: 232, a: 255 },
]

const name_colors = [TestColor { r: 253, g: 246, b: 230, a: 255 }]

// The highest and the lowest pixels that have one of these colors, on the pole and on each side.
fn edges(tab: BrowserTab, colors: [TestColor], top: F64, bottom: F64) -> List<Point> {
  pole = tab.bounding_box("Tide")
  heights = List.filled_by((bottom - top).to_int_clamped(0, 1000), i => top.floor() + F64(i) + 0.5)
  var found = List<Point>()
  for across in [-21.0, 0.0, 15.0] {
    x = (pole.x + pole.width / 2.0 + across).floor() + 0.5
    for ys in [heights, heights.reversed()] {
      y = ys.first_where(y => colors.has(tab.color_at(css("#scene"), x, y))) else continue
      found.push(Point { x, y })
    }
  }

  found
}

fn tide_after_click(tab: BrowserTab, point: Point) -> Text {
  tab.point_at(css("main"), point.x, point.y)
  tab.pointer_down()
  tab.pointer_up()
  tide(tab)
}

fn rest_at(tab: BrowserTab, wanted: Tide) {
  tab.type("Tide", "{Int(wanted)}")
  wait(200ms)
}

// The first cave to have each spacing of the waterlines.
fn differently_spaced() -> List<Int> {
  var levels = Map<(Int, Int), Int>()
  for level, entry in atlas {
    lines = entry.cave.plan.waterlines
    _ = levels.get_or_insert((lines.middle - lines.high, lines.low - lines.middle), level)
  }

  levels.values()
}

// The canvas says where the float and the names are. The first window has the smallest cells, and
// in it the float covers part of a name.
test "a press on the float keeps the tide, and one on a name sets it, wherever they're drawn" {
  set_time_limit(180s)
  entry = atlas[each(differently_spaced())]
  (width, height) = each((568, 320), (390, 800), (1280, 900))
  tab = open_game()
  tab.set_reduced_motion(true)
  go_to(tab, entry.name)
  tab.resize(width, height)
  wait(600ms)
  lines = Tide.all.map(stop => tab.bounding_box(cell(0, entry.cave.waterline(stop))).y)
  for start in Tide.all {
    rest_at(tab, start)
    float = edges(tab, float_colors, lines[Int(start)] - 24.0, lines[Int(start)] + 24.0)
    expect float.size == 6
    for point in float {
      expect (point, tide_after_click(tab, point)) == (point, start.title)
    }

    for other in Tide.all.filter(other => other != start) {
      name = edges(tab, name_colors, lines[Int(other)] - 10.0, lines[Int(other)] + 10.0)
      expect name.size == 6
      for point in name {
        expect (point, tide_after_click(tab, point)) == (point, other.title)
        rest_at(tab, start)
      }
    }
  }
}

// It passes the other tides' names on its way, and a solved cave's float is seldom at rest.
test "a press on the float keeps the tide while the float is still on its way" {
  set_time_limit(120s)
  tab = open_game()
  (is_solved, pause) = each((false, 100ms), (true, 300ms))
  if is_solved { solve(tab) }
  rest_at(tab, :low)
  wait(2s)
  tab.set_frame_rate(20)
  wait(200ms)
  tab.type("Tide", "2")
  wait(pause)
  (high, low) = (tab.bounding_box(cell(0, 2)).y, tab.bounding_box(cell(0, 4)).y)
  float = edges(tab, float_colors[..1], high + 30.0, low)
  expect float.size == 6
  for point in float { expect tide_after_click(tab, point) == "High" }
}
