// The cursor is the keyboard's place on the board. test/keyboard_place.mjs checks its outline.
import test_tabs { BrowserTab, css }
import ../player { cell, cell_box, go_to, open_game, place, row_marks, solve }

with test_tabs

test "the cursor goes on from the last click, and stops at the edge" {
  tab = open_game()
  tab.click(cell(3, 4))
  for key in ["right", "right", "right", "left", "left", "space"] { tab.press(key) }
  expect row_marks(tab, 3) == "??..?"
}

test "the cursor goes to a cell when a hint first rings it, and the focus stays" {
  tab = open_game()
  tab.click("Hint")
  expect place(tab) == "Row 1, column 3: unknown, ringed" and tab.is_focused("Explain")
  tab.press_in("The cliff", "down")
  tab.press("h")
  expect place(tab) == "Row 2, column 3: unknown" and tab.is_visible("Shade it")
  tab.press("h")
  expect place(tab) == "Row 2, column 3: unknown" and row_marks(tab, 1) == "?^#^?"
}

test "the cursor goes to a mistake too, where Space can rub it out" {
  tab = open_game()
  tab.click(cell(4, 1))
  tab.click(cell(2, 2))
  tab.press("h")
  expect place(tab) == "Row 4, column 1: hollow, ringed" and tab.is_focused("The cliff")
  tab.press("space")
  expect place(tab) == "Row 4, column 1: unknown"
}

test "a cave opens with the cursor on its first cell that can be shaded" {
  set_time_limit(120s)
  tab = open_game()
  solve(tab)
  tab.click("Next cave")
  expect place(tab) == "Row 1, column 1: unknown"
  go_to(tab, "Giant's Bellows")
  expect place(tab) == "Row 1, column 5: unknown"
  tab.press_in("The cliff", "down")
  go_to(tab, "Giant's Bellows")
  expect place(tab) == "Row 2, column 5: unknown"
  tab.reload()
  expect place(tab) == "Row 1, column 5: unknown"

  // This one's top row begins with the sky, and then a blowhole.
  go_to(tab, "The Leviathan")
  expect place(tab) == "Row 1, column 7: unknown"
}

fn is_place_in_sight(tab: BrowserTab, height: Int) -> Bool {
  box = tab.bounding_box(css(".cursor"))
  0.0 <= box.y and box.y + box.height <= F64(height)
}

test "in a window that scrolls, the keyboard's place stays in sight while the board has the keys" {
  set_time_limit(120s)
  tab = open_game()
  tab.set_reduced_motion(true)
  go_to(tab, "Giant's Bellows")
  (width, height) = each((320, 200), (640, 160))
  tab.resize(width, height)
  tab.focus("Tide")
  tab.scroll_by(css("main"), 0.0, 1000.0)
  for (key, times) in [("tab", 1), ("down", 10), ("h", 1), ("down", 10), ("up", 10)] {
    for _ in 0..times {
      tab.press(key)
      expect (place(tab), is_place_in_sight(tab, height)) == (place(tab), true)
    }
  }
}

test "a stroke doesn't scroll the page, even on a cell that's partly out of sight" {
  set_time_limit(120s)
  tab = open_game()
  tab.resize(320, 300)
  tab.press_in("The cliff", "right")
  box = cell_box(tab, 3, 1)
  tab.resize(320, box.y.to_int_clamped(0, 300) + 10)
  tab.point_at(css("main"), box.x + 5.0, box.y + 5.0)
  tab.pointer_down()
  expect cell_box(tab, 3, 1) == box and row_marks(tab, 3) == ".????"
}
