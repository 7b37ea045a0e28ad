import test_tabs { BrowserTab, wait }
import ./player { almost_solve, cell, cell_box, choose_tide, color_in, hold_finger, is_charted, move_finger, open_game, remark, row_marks, solve, tide }

with test_tabs

// The tides that come, without repeats, over some seconds.
fn tides_during(tab: BrowserTab, seconds: Int) -> List<Text> {
  var seen = List<Text>()
  for _ in 0..seconds * 2 {
    if seen.last() != tide(tab) { seen.push(tide(tab)) }
    wait(500ms)
  }

  seen
}

test "the last hollow solves the cave, fills in the rock and locks the chart" {
  tab = open_game()
  almost_solve(tab)
  expect remark(tab) == "4 of 6 readings met."
  tab.click(cell(4, 5))
  expect is_charted(tab) and row_marks(tab, 3) == "#...#"
  tab.click(cell(3, 3))
  expect is_charted(tab) and row_marks(tab, 3) == "#...#"
  tab.click("Chart it again")
  expect remark(tab) == "0 of 6 readings met." and row_marks(tab, 3) == "?????"
}

test "meeting every reading doesn't solve a cave that misses the sea" {
  tab = open_game()
  almost_solve(tab)
  tab.click(cell(4, 3))
  expect remark(tab) == "Every reading is met, but not every hollow reaches the sea yet."
}

test "a stroke that passes through the answer doesn't win" {
  tab = open_game()
  almost_solve(tab)
  hold_finger(tab, 4, 5)
  expect not is_charted(tab)
  move_finger(tab, 3, 5)
  tab.finger_up()
  expect remark(tab) == "A reads 11 at low tide, but 12 cells of air already reach it."
}

test "a solved cave breathes, and waits while the player has the slider" {
  set_time_limit(120s)
  tab = open_game()
  solve(tab)
  expect tides_during(tab, 9) == ["Low", "Middle", "High", "Middle", "Low"]
  choose_tide(tab, :high)
  expect tides_during(tab, 6) == ["High"]
  expect tides_during(tab, 4).has("Low")
}

test "the sea stops when the cave is charted again" {
  set_time_limit(120s)
  tab = open_game()
  solve(tab)
  wait(2s)
  tab.click("Chart it again")
  expect tides_during(tab, 5) == ["Middle"]
}

test "the sea is still for someone who asks for less motion" {
  set_time_limit(120s)
  tab = open_game()
  tab.set_reduced_motion(true)
  solve(tab)
  expect tides_during(tab, 4) == ["Low"] and not is_spouting(tab)
  choose_tide(tab, :high)
  wait(1s)
  expect is_spouting(tab)
}

test "a solved cave's blowholes spout into the evening sky" {
  set_time_limit(120s)
  tab = open_game()
  solve(tab)
  wait(3600ms)
  expect is_spouting(tab)
}

// Whether there's white water over blowhole A, against an evening sky.
fn is_spouting(tab: BrowserTab) -> Bool {
  box = cell_box(tab, 1, 2)
  sky = color_in(tab, box, across: 1.5, down: -0.7)
  jet = [0.5, 0.6, 0.7].map(height => color_in(tab, box, down: -height))

  sky.g < 150 and jet.any(color => color.g > 200)
}
