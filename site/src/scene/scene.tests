import test_tabs { BrowserTab, TestColor, wait }
import ../player { canvas_color, cell, cell_box, choose_tide, color_in, go_to, open_game }

with test_tabs

test "the page opens on a cliff, between the sky and the sea" {
  tab = open_game()
  wait(1s)
  sky = canvas_color(tab, 500.0, 5.0)
  sea = canvas_color(tab, 20.0, 560.0)
  rock = canvas_color(tab, 950.0, 300.0)
  expect sky.b > 200 and sea.b > sea.r + 60 and rock.r > rock.b
}

// The canvas's color in the lower part of a cell, once anything that's moving has settled.
fn color_of(tab: BrowserTab, row: Int, column: Int) -> TestColor {
  wait(2s)
  color_in(tab, cell_box(tab, row, column), down: 0.75)
}

test "the canvas draws each cell as it's marked" {
  set_time_limit(120s)
  tab = open_game()
  tab.click(cell(2, 1))
  tab.right_click(cell(2, 3))
  (hollow, rock, paper) = (color_of(tab, 2, 1), color_of(tab, 2, 3), color_of(tab, 2, 5))
  expect hollow.r < 60 and hollow.b > hollow.r
  expect 120 < rock.r < 190 and rock.b < 90
  expect paper.r > 200 and paper.b > 170
  expect color_of(tab, 5, 5).b > 120 and color_of(tab, 5, 4).b < 100
}

test "the sea floods the rows below the tide, and parts a shared chamber" {
  set_time_limit(120s)
  tab = open_game()
  tab.drag(cell(1, 2), cell(3, 2))
  tab.drag(cell(1, 4), cell(4, 4))
  tab.click(cell(3, 3))
  expect [3, 4].map(row => is_blue(color_of(tab, row, 4))) == [false, false]
  choose_tide(tab, :middle)
  expect [3, 4].map(row => is_blue(color_of(tab, row, 4))) == [false, true]
  choose_tide(tab, :high)
  expect [2, 3].map(row => is_blue(color_of(tab, row, 4))) == [false, true]

  // A's air is tinted amber, and B's pink.
  (first, second) = (color_of(tab, 2, 2), color_of(tab, 2, 4))
  expect first.g > second.g and second.b > first.b + 8 and first.r > 50
}

fn is_blue(color: TestColor) -> Bool { color.b > color.r + 80 }

test "a given rock has a pale fossil, and a given hollow has green glow-worms" {
  set_time_limit(120s)
  tab = open_game()
  go_to(tab, "Lantern Gallery")
  choose_tide(tab, :low)
  wait(2s)
  (fossil, worms) = (colors_across(tab, 5, 1), colors_across(tab, 6, 3))
  expect fossil.any(is_pale) and not fossil.any(is_green)
  expect worms.any(is_green) and not worms.any(is_pale)
}

fn is_pale(color: TestColor) -> Bool { color.r > 200 and color.r > color.b + 40 }
fn is_green(color: TestColor) -> Bool { color.g > 120 and color.g > color.r + 30 }

// The canvas's colors along the middle of a cell.
fn colors_across(tab: BrowserTab, row: Int, column: Int) -> List<TestColor> {
  box = cell_box(tab, row, column)
  List.filled_by(24, step => color_in(tab, box, across: 0.26 + 0.02 * F64(step)))
}
