import test_tabs
import ./player {
  almost_solve, cell, contents, dig, first_visit, hold_finger, is_charted, move_finger, open_game,
  remark, row_marks, solve_by_clicks, tide, title, wait_out_double_press,
}

with test_tabs

test "the first cave goes as README.md shows it" {
  set_time_limit(120s)
  tab = first_visit()
  expect title(tab) == "1. The Twins" and tide(tab) == "High"
  dig(tab, [(2, 2)])
  expect remark(tab) == "1 of 6 readings met."
  dig(tab, [(2, 3)])
  expect remark(tab) == "A reads 2 at high tide, but 3 cells of air already reach it."
  tab.right_click(cell(2, 3))
  expect remark(tab) == "1 of 6 readings met." and contents(tab, 2, 3) == "rock"
  tab.click("Hint")
  expect contents(tab, 1, 1) == "unknown, ringed"
  expect remark(tab) == "The ringed cell can be worked out from the high tide readings."
  tab.click("Explain")
  expect remark(tab)
    == "It's rock. If it were hollow, A would have 3 cells of air at high tide, but it reads 2."
  tab.click("Shade it")
  dig(tab, [(2, 4), (2, 5), (1, 5)])
  expect remark(tab) == "2 of 6 readings met."
  dig(tab, [(3, 2), (3, 3), (3, 4)])
  expect remark(tab) == "4 of 6 readings met."
  dig(tab, [(4, 4), (4, 5)])
  expect remark(tab) == "Charted! The cave breathes with the sea. Slide the tide to make it spout."
}

test "the last hollow solves the cave, fills in the rock and locks the chart" {
  tab = open_game()
  almost_solve(tab)
  expect remark(tab) == "4 of 6 readings met."
  tab.click(cell(4, 5))
  expect is_charted(tab) and row_marks(tab, 3) == "#...#"
  tab.click(cell(3, 3))
  expect is_charted(tab) and row_marks(tab, 3) == "#...#"
  tab.click("Chart it again")
  expect remark(tab) == "0 of 6 readings met." and row_marks(tab, 3) == "?????"
}

test "meeting every reading doesn't solve a cave that misses the sea" {
  tab = open_game()
  almost_solve(tab)
  tab.click(cell(4, 3))
  expect remark(tab) == "Every reading is met, but not every hollow reaches the sea yet."
}

test "a stroke that passes through the answer doesn't win" {
  tab = open_game()
  almost_solve(tab)
  hold_finger(tab, 4, 5)
  expect not is_charted(tab)
  move_finger(tab, 3, 5)
  tab.finger_up()
  expect remark(tab) == "A reads 11 at low tide, but 12 cells of air already reach it."
}

test "Undo takes back Chart it again, and then the move that solved the cave" {
  set_time_limit(120s)
  tab = first_visit()
  solve_by_clicks(tab)
  tab.click("Chart it again")
  expect remark(tab) == "0 of 6 readings met."
  wait_out_double_press()
  tab.click("Undo")
  expect is_charted(tab) and contents(tab, 1, 1) == "rock"
  tab.press("ctrl+z")
  expect contents(tab, 4, 5) == "unknown" and contents(tab, 1, 1) == "unknown"
  expect remark(tab) == "4 of 6 readings met."
}
