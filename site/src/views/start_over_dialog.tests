import test_tabs { BrowserTab, css, role }
import ../player {
  Pointer, cell, go_to, hold_finger, open_game, press_twice, remark, row_marks, saved_logbook,
  solve, tide, top_of_row, wait_out_double_press,
}

with test_tabs

// Its tooltip has the same words.
const start_over = role(:button, "Start over")

fn is_asking(tab: BrowserTab) -> Bool { tab.is_visible("Clear this chart?") }

// The Twins, with a hollow at (2, 2).
fn open_begun_game() -> BrowserTab {
  tab = open_game()
  tab.click(cell(2, 2))
  tab
}

test "Start over asks first, and Undo brings back a chart that was cleared" {
  tab = open_begun_game()
  tab.click(start_over)
  expect is_asking(tab) and tab.is_focused("Keep it") and row_marks(tab, 2) == "?.???"
  tab.click("Keep it")
  tab.reload()
  expect row_marks(tab, 2) == "?.???"
  tab.click(start_over)
  tab.click("Clear the chart")
  expect not is_asking(tab) and row_marks(tab, 2) == "?????"
  tab.click("Undo")
  expect row_marks(tab, 2) == "?.???"
}

type Refusal = button | escape | press_beside

test "keeping the chart keeps Undo, Redo and the hint too" {
  set_time_limit(120s)
  tab = open_begun_game()
  tab.click(cell(2, 4))
  for button in ["Undo", "Hint", "Explain"] { tab.click(button) }
  reason = remark(tab)
  tab.click(start_over)
  expect is_asking(tab)
  match each(Refusal.all) {
    :button => tab.click("Keep it")
    :escape => tab.press("escape")
    :press_beside => {
      tab.point_at(css("dialog"), 100.0, -30.0)
      tab.pointer_down()
      tab.pointer_up()
    }
  }

  expect not is_asking(tab) and tab.is_focused(start_over)
  expect remark(tab) == reason and tab.is_visible("Shade it") and row_marks(tab, 2) == "?.???"
  tab.click("Redo")
  expect row_marks(tab, 2) == "?.?.?"
  for _ in 0..2 { tab.click("Undo") }
  expect row_marks(tab, 2) == "?????" and tab.is_disabled("Undo")
}

type Focus = answer | question | outside

test "the game's keys do nothing while the question is up, wherever the focus is" {
  set_time_limit(120s)
  tab = open_begun_game()
  tab.click(cell(2, 4))
  tab.click("Undo")
  tab.click(start_over)
  match each(Focus.all) {
    :answer => {}
    :question => tab.click(css("dialog h2"))
    :outside => tab.press("shift+tab")
  }

  for key in ["2", "3", "a", "b", "h", "ctrl+z", "ctrl+shift+z"] {
    tab.press(key)
    expect is_asking(tab) and row_marks(tab, 2) == "?.???" and tide(tab) == "Low"
  }

  tab.click("Keep it")
  expect tab.is_visible("Hint") and tab.attribute("Hollow", "aria-pressed") == "true"
  expect not tab.is_checked("Auto wall")
  tab.press("ctrl+z")
  expect row_marks(tab, 2) == "?????"
}

test "the question closes when another tab changes this chart" {
  first = open_begun_game()
  first.click(start_over)
  second = open_game()
  expect is_asking(first)
  second.click(cell(2, 4))
  expect not is_asking(first)
  expect row_marks(first, 2) == "?.?.?" and row_marks(second, 2) == "?.?.?"
}

test "the question stays when another tab changes another chart" {
  first = open_begun_game()
  first.click(start_over)
  second = open_game()
  go_to(second, "Limpet Hole")
  second.click(cell(2, 2))
  first.click("Clear the chart")
  expect saved_logbook(first).charts.keys() == ["Limpet Hole"]
}

test "no button clears a chart that another tab has changed, even if this one hasn't heard" {
  set_time_limit(120s)
  tab = open_game()
  button = each("Clear the chart", "Chart it again")
  if button == "Chart it again" {
    solve(tab)
  } else {
    tab.click(cell(2, 2))
    tab.click(start_over)
  }

  tab.store(:local, "sea-cave", `{"charts":{"The Twins":"???#.#..??????????"}}`, is_heard: false)
  tab.click(button)
  expect not is_asking(tab) and row_marks(tab, 2) == "#.#.."
  tab.reload()
  expect row_marks(tab, 2) == "#.#.."
}

test "a stroke that's under way ends when the question comes up" {
  tab = open_begun_game()
  hold_finger(tab, 3, 1)
  tab.press_in(start_over, "enter")
  tab.finger_move(css("dialog"), 250.0, 50.0)
  tab.finger_up()
  expect is_asking(tab) and row_marks(tab, 3) == ".????"
}

test "pressing twice on Start over clears nothing, and twice on an answer misses the board" {
  set_time_limit(180s)
  (pointer, width, height) =
    each((Pointer.mouse, 1000, 700), (Pointer.finger, 390, 700), (Pointer.finger, 844, 390))
  tab = open_begun_game()
  tab.set_reduced_motion(true)
  tab.resize(width, height)
  for (answer, is_kept) in [("Keep it", true), ("Clear the chart", false)] {
    (charts, said) = (saved_logbook(tab).charts, remark(tab))
    press_twice(tab, start_over, pointer)
    expect is_asking(tab) and saved_logbook(tab).charts == charts
    press_twice(tab, answer, pointer)
    expect not is_asking(tab) and tide(tab) == "Low"
    expect saved_logbook(tab).charts == if is_kept { charts } else { Map() }
    expect remark(tab) == if is_kept { said } else { "0 of 6 readings met." }
  }
}

// The question is in the middle of the window. So is Start over, in a short one that has scrolled.
test "pressing twice on Start over clears nothing, even with Clear the chart right over it" {
  set_time_limit(120s)
  pointer = each(Pointer.all)
  tab = open_begun_game()
  tab.resize(390, 150)
  tab.hover(start_over)
  button = tab.bounding_box(start_over)
  press_twice(tab, start_over, pointer)
  answer = tab.bounding_box("Clear the chart")
  expect answer.y < button.y + button.height / 2.0 - 6.0
    and answer.y + answer.height > button.y + button.height / 2.0
  expect answer.x < button.x and button.x + button.width < answer.x + answer.width
  expect is_asking(tab) and row_marks(tab, 2) == "?.???"
}

test "a double click beside the question doesn't move the tide" {
  tab = open_begun_game()
  (pole, high) = (tab.bounding_box("Tide"), top_of_row(tab, 3))
  tab.click(start_over)
  wait_out_double_press()
  dialog = tab.bounding_box(css("dialog"))
  expect pole.x + 5.0 < dialog.x
  tab.point_at(css("dialog"), pole.x + 5.0 - dialog.x, high - dialog.y)
  tab.double_click(css("dialog"))
  expect not is_asking(tab) and tide(tab) == "Low"
}
