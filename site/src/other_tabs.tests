// Two tabs share one logbook. Trials, Auto wall and Start over test their own part in that.
import json
import test_tabs
import ./player { cell, go_to, hold_finger, open_game, row_marks, saved_logbook, title }
import ./rules/atlas { atlas }

with test_tabs

test "two tabs on one cave keep each other's marks" {
  (first, second) = (open_game(), open_game())
  first.click(cell(2, 1))
  second.right_click(cell(2, 3))
  expect row_marks(first, 2) == ".?#??" and row_marks(second, 2) == ".?#??"
  expect first.is_disabled("Undo")
}

test "two tabs on different caves leave each other alone" {
  (first, second) = (open_game(), open_game())
  first.click(cell(2, 1))
  go_to(second, "Limpet Hole", listed_as: "Uncharted")
  second.click(cell(2, 2))
  expect title(first) == "1. The Twins" and first.is_enabled("Undo")
}

test "a move doesn't save over another tab's marks that this one hasn't heard of yet" {
  tab = open_game()
  tab.store(:local, "sea-cave", `{"charts":{"The Twins":"???#.#..??????????"}}`, is_heard: false)
  tab.click(cell(3, 2))
  tab.reload()
  expect row_marks(tab, 2) == "#.#.." and row_marks(tab, 3) == "?.???"
}

type Move = click | key | end_of_drag | undo | redo | hint | other_cave

test "no move loses a save that this tab hasn't heard of, in this cave or another" {
  set_time_limit(120s)
  (move, cave_index) = (each(Move.all), each(0, 1))
  tab = open_game()
  tab.click(cell(2, 2))
  tab.click(cell(2, 4))
  tab.click("Undo")
  if move == :hint {
    for button in ["Hint", "Explain"] { tab.click(button) }
  }

  if move == :end_of_drag { hold_finger(tab, 3, 2) }

  var theirs = saved_logbook(tab)
  var survey = theirs.survey_of(atlas[cave_index])
  survey.shade(0, :rock)
  theirs.write(atlas[cave_index].name, survey)
  tab.store(:local, "sea-cave", json.encode(theirs), is_heard: false)
  match move {
    :click => tab.click(cell(3, 2))
    :key => tab.press_in("The cliff", "space")
    :end_of_drag => tab.finger_up()
    :undo => tab.click("Undo")
    :redo => tab.click("Redo")
    :hint => tab.click("Shade it")
    :other_cave => go_to(tab, "Limpet Hole")
  }

  expect saved_logbook(tab).survey_of(atlas[cave_index]).chart[0] == :rock
}
