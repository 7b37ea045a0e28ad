import test_tabs
import ./player { cell, open_game, remark, row_marks, solve, tide }

with test_tabs

test "the board can be shaded from the keyboard" {
  tab = open_game()
  tab.focus("The cliff")
  for key in ["left", "down", "space", "right", "shift+space", "right", "b", "enter"] {
    tab.press(key)
  }

  expect row_marks(tab, 1) == ".##??"
  tab.press("space")
  expect row_marks(tab, 1) == ".#???"
  tab.press("ctrl+z")
  tab.press("ctrl+z")
  expect row_marks(tab, 1) == ".#???"
  tab.press("ctrl+shift+z")
  expect row_marks(tab, 1) == ".##??"
}

test "the cursor goes on from the last click, and stops at the edge" {
  tab = open_game()
  tab.click(cell(3, 2))
  for key in ["right", "right", "right", "left", "left", "space"] { tab.press(key) }
  expect row_marks(tab, 2) == "??..?"
}

test "the number keys set the tide, and H asks for a hint" {
  tab = open_game()
  for (key, name) in [("3", "High"), ("2", "Middle"), ("1", "Low")] {
    tab.press(key)
    expect tide(tab) == name
  }

  tab.press("h")
  expect tab.is_visible("Explain")
}

test "keys don't shade a solved cave, or one that's behind a dialog" {
  tab = open_game()
  solve(tab)
  tab.press("space")
  tab.press("h")
  expect remark(tab).starts_with("Charted!")
  tab.click("Caves")
  tab.press("ctrl+z")
  tab.press("escape")
  expect remark(tab).starts_with("Charted!")
}

test "Undo in the middle of a drag takes back the drag, and ends it" {
  tab = open_game()
  tab.point_at(cell(0, 2), 20.0, 20.0)
  tab.pointer_down()
  tab.point_at(cell(1, 2), 20.0, 20.0)
  tab.press("ctrl+z")
  tab.point_at(cell(3, 2), 20.0, 20.0)
  tab.pointer_up()
  expect row_marks(tab, 2) == "?????" and tab.is_disabled("Undo")
}
