// Auto wall, as it's played on the page.
import test_tabs { BrowserTab, css, role, wait }
import ./player {
  Pointer, almost_solve, cell, contents, first_visit, go_to, hold_finger, hold_mouse, is_charted,
  move_mouse, open_game, point_in, remark, row_marks, solve, solve_by_clicks, title,
  wait_out_double_press,
}
import ./scene/outline { Point }

with test_tabs

fn open_walling() -> BrowserTab {
  tab = open_game()
  tab.click("Auto wall")
  tab
}

fn is_on(tab: BrowserTab) -> Bool { tab.is_checked(role(:switch, "Auto wall")) }

// The rows of The Twins that can be shaded.
fn marks(tab: BrowserTab) -> Text { [1, 2, 3, 4].map(row => row_marks(tab, row)).join(" ") }

const blank = "?^?^? ????? ????? ?????"

// A's chamber at high tide is dug and walled.
const walled = "#^#^? #.#?? ????? ?????"

test "a wall is part of its move, for Undo and Redo" {
  tab = open_walling()
  tab.click(cell(2, 2))
  expect marks(tab) == walled and contents(tab, 1, 1) == "rock"
  tab.click("Undo")
  expect marks(tab) == blank and tab.is_disabled("Undo")
  tab.click("Auto wall")
  tab.click("Redo")
  expect marks(tab) == walled and not is_on(tab)
}

test "Undo and Redo never build a wall" {
  tab = open_game()
  for _ in 0..2 { tab.click(cell(2, 2)) }
  tab.press("a")
  for key in ["ctrl+z", "ctrl+z", "ctrl+shift+z"] {
    tab.press(key)
    expect not marks(tab).has('#')
  }

  expect contents(tab, 2, 2) == "hollow"
}

test "Auto wall is off at first, outlasts a reload, and walls only what's newly met" {
  tab = open_game()
  expect not is_on(tab)
  tab.click(cell(2, 2))
  tab.press("a")
  tab.reload()
  expect is_on(tab) and marks(tab) == "?^?^? ?.??? ????? ?????"
  for column in [4, 5] { tab.click(cell(2, column)) }
  expect marks(tab) == "?^?^? ?.?.. ????? ?????"
  tab.click(cell(1, 5))
  expect marks(tab) == "?^#^. ?.#.. ????? ?????"
}

test "a stroke is judged when it's let go, and rubbing out builds no wall" {
  tab = open_walling()
  tab.drag(cell(2, 2), cell(2, 3))
  expect marks(tab) == "?^?^? ?..?? ????? ?????"
    and tab.is_visible("A at high tide: 2, too much air")
  tab.click(cell(2, 3))
  expect marks(tab) == "?^?^? ?.??? ????? ?????" and tab.is_visible("A at high tide: 2, met")
}

test "a stroke is judged against the chart from before it, and one that's abandoned has no wall" {
  tab = open_walling()
  hold_finger(tab, 2, 2)
  expect marks(tab) == "?^?^? ?.??? ????? ?????"
  tab.cancel_touch()
  expect marks(tab) == blank
  tab.drag(cell(2, 2), cell(4, 2))
  expect marks(tab) == "#^#^? #.#?? ?.??? ?.???"
}

test "in a trial the wall is pencil, and Drop rubs it out" {
  tab = open_walling()
  tab.click("What if?")
  tab.click(cell(2, 2))
  expect marks(tab) == walled and contents(tab, 2, 2) == "hollow, pencil, the guess"
  for (row, column) in [(1, 1), (1, 3), (2, 1), (2, 3)] {
    expect contents(tab, row, column) == "rock, pencil"
  }

  tab.click("Drop")
  expect marks(tab) == blank
}

test "a wall takes the chart's word, and is then ordinary rock" {
  tab = open_walling()
  tab.press("3")
  tab.click(cell(1, 1))
  expect marks(tab) == ".^#^? ##??? ????? ?????"
    and contents(tab, 1, 1) == "hollow, cut off from the sea"
  expect remark(tab) == "A reads 9 at middle tide, but the rock leaves room for only 2."
  tab.click(cell(1, 1))
  expect marks(tab) == "?^#^? ##??? ????? ?????"
  tab.right_click(cell(2, 2))
  expect marks(tab) == "?^#^? #???? ????? ?????"
}

test "Space builds a wall too, at a tide that the slider isn't at" {
  tab = open_game()
  for (row, column) in [(2, 2), (1, 5), (2, 4), (2, 5), (3, 2), (3, 4)] {
    tab.click(cell(row, column))
  }

  for key in ["a", "left", "space"] { tab.press(key) }
  expect marks(tab) == "#^#^. #.#.. #...# ?????"
}

test "so does a hint's move" {
  tab = open_walling()
  for _ in 0..12 { tab.press("h") }
  expect marks(tab) == "#^#^? #.#.? ????? ?????"
  tab.click("Undo")
  expect marks(tab) == "#^#^? ???.? ????? ?????"
}

test "so does turning rock to hollow" {
  tab = open_walling()
  tab.right_click(cell(2, 2))
  tab.click(cell(2, 2))
  expect marks(tab) == walled
}

test "starting a trial builds no wall, even if the reason that it acts out meets a reading" {
  tab = open_walling()
  for _ in 0..8 { tab.press("h") }
  tab.press("w")
  expect marks(tab) == ".^#^? ???.? ????? ?????" and tab.is_visible("A at high tide: 2, met")
}

test "Rule out changes just one cell of ink, even if that meets a reading" {
  tab = open_walling()
  tab.press("w")
  tab.right_click(cell(2, 2))
  tab.press("r")
  expect marks(tab) == "?^?^? ?.??? ????? ?????" and tab.is_visible("A at high tide: 2, met")
}

test "a key that ends a trial in the middle of a stroke acts on the stroke and its wall" {
  (key, left) = each(("i", walled), ("d", blank), ("r", "?^?^? ?#??? ????? ?????"))
  tab = open_walling()
  tab.press("w")
  hold_mouse(tab, 2, 2)
  tab.press(key)
  tab.pointer_up()
  expect marks(tab) == left and tab.is_visible("What if?")
  tab.press("ctrl+z")
  expect marks(tab) == walled and contents(tab, 1, 1) == "rock, pencil"
}

test "the move that solves the cave is inked in with its wall, and one Undo takes both back" {
  tab = open_game()
  almost_solve(tab)
  before = marks(tab)
  for key in ["a", "w"] { tab.press(key) }
  tab.click(cell(4, 5))
  expect is_charted(tab) and contents(tab, 1, 1) == "rock"
  tab.press("ctrl+z")
  expect marks(tab) == before and tab.is_visible("Drop")
}

test "switching it keeps a hint, Redo and a stroke, and a held key switches it once" {
  tab = open_game()
  tab.click(cell(4, 4))
  for key in ["ctrl+z", "h"] { tab.press(key) }
  for _ in 0..2 { tab.press("a") }
  expect tab.is_visible("Explain") and tab.is_enabled("Redo") and tab.is_disabled("Undo")
  hold_mouse(tab, 3, 2)
  tab.key_down("a")
  tab.key_repeat("a")
  tab.key_up("a")
  move_mouse(tab, 2, 2)
  tab.pointer_up()
  expect marks(tab) == "#^#^? #.#?? ?.??? ?????"
}

test "every tab and cave shares it, and a move goes by a change that this tab hasn't heard of" {
  set_time_limit(120s)
  (tab, second) = (open_game(), open_game())
  second.press("a")
  expect is_on(tab)
  tab.click(cell(2, 2))
  for either in [tab, second] { expect marks(either) == walled }
  go_to(tab, "Limpet Hole")
  wait_out_double_press()
  tab.click(cell(2, 2))
  expect row_marks(tab, 2) == "#.#???"
  tab.click("Undo")
  tab.store(:local, "sea-cave-auto-wall", "false", is_heard: false)
  tab.click(cell(2, 2))
  expect row_marks(tab, 2) == "?.????" and not is_on(tab)
}

test "its key works in a solved cave, which doesn't show the switch" {
  set_time_limit(120s)
  tab = first_visit()
  solve_by_clicks(tab)
  expect is_charted(tab) and tab.count(role(:switch)) == 0
  tab.press("a")
  tab.click("Next cave")
  tab.click(cell(2, 2))
  for (row, column) in [(1, 1), (1, 3), (2, 1), (2, 3)] {
    expect contents(tab, row, column) == "rock"
  }

  expect title(tab) == "2. Limpet Hole" and contents(tab, 3, 2) == "unknown"
}

test "it works for the rest of a visit when the browser has no room to save it" {
  tab = open_game()
  tab.set_storage_full(true)
  tab.press("a")
  tab.click(cell(2, 2))
  expect marks(tab) == walled
}

test "the game's keys work while the switch has the focus, and Space switches it" {
  tab = open_walling()
  expect is_on(tab) and tab.is_focused("Auto wall")
  for (key, is_wanted) in [("a", false), ("space", true), ("w", true), ("a", false)] {
    tab.press(key)
    expect (key, is_on(tab)) == (key, is_wanted)
  }

  expect marks(tab) == blank and tab.is_visible("Drop") and tab.is_focused("Auto wall")
}

test "the switch is in view on a phone, and its name fits under it" {
  set_time_limit(120s)
  tab = open_game()
  tab.set_reduced_motion(true)
  for (width, height) in [(320, 640), (360, 640), (667, 375), (672, 640)] {
    tab.resize(width, height)
    box = tab.bounding_box(css(".auto-wall"))
    expect box.x >= 0.0 and box.x + box.width <= F64(width) and box.y + box.height <= F64(height)
    expect not tab.overflows_horizontally(css(".auto-wall"))
  }
}

test "the second half of a double press on Next cave doesn't flip the switch that takes its place" {
  set_time_limit(120s)
  (pointer, depth) = (each(Pointer.all), each(0.3, 0.85))  // These are the switch and its name.
  tab = open_game()
  tab.set_reduced_motion(true)
  Point { x, y } = point_in(tab.bounding_box(css(".auto-wall")), across: 0.6, down: depth)
  solve(tab)
  wait_out_double_press()
  if pointer == :mouse {
    tab.point_at(css("main"), x, y)
    tab.double_click(css("main"))
  } else {
    for _ in 0..2 {
      tab.finger_down(css("main"), x, y)
      tab.finger_up()
      wait(150ms)
    }
  }

  expect tab.is_visible("2. Limpet Hole") and not is_on(tab)
}
