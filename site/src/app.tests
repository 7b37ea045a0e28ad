import test_tabs { BrowserTab, TestColor, css, wait }
import ./player {
  canvas_color, cell, cell_box, choose_tide, color_in, go_to, open_game, top_of_row,
}

with test_tabs

test "the page opens on a cliff, between the sky and the sea" {
  tab = open_game()
  wait(1s)
  sky = canvas_color(tab, 500.0, 5.0)
  sea = canvas_color(tab, 20.0, 560.0)
  rock = canvas_color(tab, 950.0, 300.0)
  expect sky.b > 200 and sea.b > sea.r + 60 and rock.r > rock.b
}

// The canvas's color in the lower part of a cell, once anything that's moving has settled.
fn color_of(tab: BrowserTab, row: Int, column: Int) -> TestColor {
  wait(2s)
  color_in(tab, cell_box(tab, row, column), down: 0.75)
}

test "the canvas draws each cell as it's marked" {
  set_time_limit(120s)
  tab = open_game()
  tab.click(cell(2, 1))
  tab.right_click(cell(2, 3))
  (hollow, rock, paper) = (color_of(tab, 2, 1), color_of(tab, 2, 3), color_of(tab, 2, 5))
  expect hollow.r < 60 and hollow.b > hollow.r
  expect 120 < rock.r < 190 and rock.b < 90
  expect paper.r > 200 and paper.b > 170
  expect color_of(tab, 5, 5).b > 120 and color_of(tab, 5, 4).b < 100
}

test "the sea floods the rows below the tide, and parts a shared chamber" {
  set_time_limit(120s)
  tab = open_game()
  tab.drag(cell(1, 2), cell(3, 2))
  tab.drag(cell(1, 4), cell(4, 4))
  tab.click(cell(3, 3))
  expect [3, 4].map(row => is_blue(color_of(tab, row, 4))) == [false, false]
  choose_tide(tab, :middle)
  expect [3, 4].map(row => is_blue(color_of(tab, row, 4))) == [false, true]
  choose_tide(tab, :high)
  expect [2, 3].map(row => is_blue(color_of(tab, row, 4))) == [false, true]

  // A's air is tinted amber, and B's pink.
  (first, second) = (color_of(tab, 2, 2), color_of(tab, 2, 4))
  expect first.g > second.g and second.b > first.b + 8 and first.r > 50
}

fn is_blue(color: TestColor) -> Bool { color.b > color.r + 80 }

test "the widest and the tallest caves fit a phone, whichever way it's held" {
  set_time_limit(120s)
  tab = open_game()
  go_to(tab, each("The Leviathan", "Giant's Bellows"))
  (width, height) = each((360, 640), (844, 390))
  tab.resize(width, height)
  expect not tab.overflows_horizontally(css("html"))
  for box in tab.bounding_boxes(css("button, input, .sign, .legend, #board")) {
    expect box.x >= 0.0 and box.x + box.width <= F64(width)
    expect box.y >= 0.0 and box.y + box.height <= F64(height)
  }

  expect cell_box(tab, 4, 1).width >= 22.0
}

test "a short window still has a board to play on" {
  tab = open_game()
  tab.resize(568, 320)
  expect cell_box(tab, 4, 1).width >= 18.0
}

test "on a small phone that's held sideways, the tip doesn't cover the header's buttons" {
  tab = open_game()
  tab.resize(667, 331)
  expect not tab.bounding_box(css(".tip")).overlaps(tab.bounding_box(css("nav")))
}

// The page may scroll down, but never sideways. The sizes take in both sides of each breakpoint.
test "in any window, the cells can be pressed and no part of the page covers another" {
  set_time_limit(180s)
  tab = open_game()
  tab.set_reduced_motion(true)

  // These have the longest tips, the most columns and the most rows.
  go_to(tab, each("The Twins", "Siren's Throat", "The Leviathan", "Giant's Bellows"))
  for width in [320, 448, 576, 577, 1280] {
    for height in [200, 300, 400, 511, 512, 900] {
      tab.resize(width, height)
      expect (width, height, layout_faults(tab)) == (width, height, [])
    }
  }
}

fn layout_faults(tab: BrowserTab) -> List<Text> {
  var faults = List<Text>()
  if cell_box(tab, 4, 1).width < 18.0 { faults.push("the cells are tiny") }
  if tab.overflows_horizontally(css("html")) { faults.push("it's too wide") }
  page = tab.bounding_box(css("main"))
  parts = tab.bounding_boxes(css("hgroup, nav, .sign, .tide, #board, .remark p, .tools"))
  for i, part in parts {
    if part.y < page.y or part.y + part.height > page.y + page.height {
      faults.push("part {i} is off the page")
    }

    if parts[..i].any(other => other.overlaps(part)) { faults.push("part {i} covers another") }
  }

  faults
}

test "nothing that's done at random breaks the page" {
  set_time_limit(120s)
  open_game().run_random_steps(60)
}

test "the pole has a plate at each waterline, and its float at the tide's" {
  tab = open_game()
  wait(2s)
  pole = tab.bounding_box("Tide")
  [high, middle, low] = [3, 4, 5].map(row => {
    canvas_color(tab, pole.x + 18.0, top_of_row(tab, row) + 7.0)
  }) else panic("there are three tides")

  expect high.b > 220 and high.r > 240 and middle == high
  expect low.r > 190 and low.b < 60
}

test "a given rock has a pale fossil, and a given hollow has green glow-worms" {
  set_time_limit(120s)
  tab = open_game()
  go_to(tab, "Lantern Gallery")
  choose_tide(tab, :low)
  wait(2s)
  (fossil, worms) = (colors_across(tab, 5, 1), colors_across(tab, 6, 3))
  expect fossil.any(is_pale) and not fossil.any(is_green)
  expect worms.any(is_green) and not worms.any(is_pale)
}

fn is_pale(color: TestColor) -> Bool { color.r > 200 and color.r > color.b + 40 }
fn is_green(color: TestColor) -> Bool { color.g > 120 and color.g > color.r + 30 }

// The canvas's colors along the middle of a cell.
fn colors_across(tab: BrowserTab, row: Int, column: Int) -> List<TestColor> {
  box = cell_box(tab, row, column)
  List.filled_by(24, step => color_in(tab, box, across: 0.26 + 0.02 * F64(step)))
}
