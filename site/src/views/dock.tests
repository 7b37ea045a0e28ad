import test_tabs { BrowserTab, wait }
import ../player {
  cell, cell_box, color_in, go_to, open_game, open_with, remark, row_marks, stuck_survey, tide,
}
import ../rules/grid { Cell, column_of, row_of }
import ../rules/hint { find_hint }

with test_tabs

test "a hint points to a cell, then explains it, and then shades it" {
  tab = open_game()
  tab.click("Hint")
  expect remark(tab) == "The ringed cell can be worked out from the high tide readings."
  expect tide(tab) == "High"
  wait(1s)
  ring = color_in(tab, cell_box(tab, 1, 3), across: 0.03)
  expect ring.r > 240 and ring.b < 70

  tab.click("Explain")
  expect remark(tab)
    == "It's rock. If it were hollow, A and B would share their air at high tide, but they read 2 and 4."
  expect row_marks(tab, 1) == "?^?^?"
  tab.click("Shade it")
  expect row_marks(tab, 1) == "?^#^?" and tab.is_visible("Hint")
  tab.click("Undo")
  expect row_marks(tab, 1) == "?^?^?"
}

test "a hint finds a mistake that no flag has caught" {
  tab = open_game()
  tab.click(cell(4, 1))
  tab.click("Hint")
  expect remark(tab) == "The ringed cell is shaded wrongly."
  tab.click("Clear it")
  expect row_marks(tab, 4) == "?????"
}

test "a move puts a hint away, so that it's never out of date" {
  tab = open_game()
  tab.click("Hint")
  tab.click("Explain")
  tab.click(cell(2, 2))
  expect remark(tab) == "1 of 6 readings met." and tab.is_visible("Hint")
}

type Change = undo | redo | start_over | key | other_tab | other_cave

test "so does every other way of changing the chart" {
  set_time_limit(120s)
  tab = open_game()
  tab.click(cell(2, 2))
  tab.click(cell(2, 4))
  tab.click("Undo")
  tab.click("Hint")
  tab.click("Explain")
  expect tab.is_visible("Shade it")
  match each(Change.all) {
    :undo => tab.click("Undo")
    :redo => tab.click("Redo")
    :start_over => for button in ["Start over", "Clear the chart"] { tab.click(button) }
    :key => tab.press_in("The cliff", "shift+space")
    :other_tab => open_game().click(cell(3, 2))
    :other_cave => go_to(tab, "Gull Rock")
  }

  expect tab.is_visible("Hint") and remark(tab).ends_with("readings met.")
}

test "where counting isn't enough, a hint follows a wrong guess to its end" {
  set_time_limit(120s)
  cave_index = each(18, 23)  // The small marks are rock in the first, and hollows in the second.
  survey = stuck_survey(cave_index)
  tab = open_with(cave_index, survey)
  tab.click("Hint")
  expect remark(tab).starts_with("Try the ringed cell each way")
  some(:deduction(found)) = find_hint(survey) else panic("there's no deduction")
  wait(1s)
  expect found.small_marks.all(small_mark => middle_of(tab, small_mark.cell) == :unknown)
  tab.click("Explain")
  expect remark(tab).contains("that would force the small mark")

  // The small marks are on the canvas, and the ringed cell is still blank.
  wait(1s)
  expect found.small_marks.map(small_mark => middle_of(tab, small_mark.cell))
    == found.small_marks.map(small_mark => small_mark.mark)
  expect middle_of(tab, found.shading.cell) == :unknown
}

// Paper is pale, rock is brown, and a hollow is dark.
fn middle_of(tab: BrowserTab, number: Cell) -> Mark {
  color = color_in(tab, cell_box(tab, row_of(number) + 1, column_of(number) + 1))
  if color.b > 130 { :unknown } else if color.r > 120 { :rock } else { :hollow }
}
