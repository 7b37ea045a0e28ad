import json
import test_tabs { css }
import ../player {
  cave_button, cell, cell_box, go_to, hold_finger, is_charted, open_game, point_in, remark,
  row_marks, saved_logbook, solve, tide, title, wait_out_double_press,
}
import ../rules/atlas { atlas }

with test_tabs

test "a cave is listed as uncharted until it has a mark, even if it has been opened" {
  tab = open_game()
  go_to(tab, "Limpet Hole")
  tab.click("Caves")
  for entry in atlas {
    expect tab.name_of(cave_button(entry.name)) == "{entry.name}: Uncharted"
  }
}

test "each cave keeps its own chart, and Undo doesn't reach into another's" {
  tab = open_game()
  tab.click(cell(2, 2))
  go_to(tab, "Gull Rock", listed_as: "Uncharted")
  expect title(tab) == "7. Gull Rock" and tide(tab) == "High" and tab.is_disabled("Undo")
  expect tab.texts(css(".reading")) == ["6", "8", "19", "4", "7", "19", "3", "8", "11"]
  expect row_marks(tab, 1) == "?^?^  ^?" and row_marks(tab, 2) == "????????"
  go_to(tab, "The Twins", listed_as: "Begun")
  expect row_marks(tab, 2) == "?.???"
}

test "choosing the cave that's open changes nothing" {
  tab = open_game()
  tab.click(cell(2, 2))
  go_to(tab, "The Twins", listed_as: "Begun")
  expect tab.is_enabled("Undo") and tide(tab) == "Low"
}

test "solving a cave charts it, and leads on to the next" {
  tab = open_game()
  solve(tab)
  tab.click("Next cave")
  expect title(tab) == "2. Limpet Hole" and remark(tab) == "0 of 6 readings met."
  tab.click("Caves")
  expect tab.is_visible("1 of 24 charted") and tab.count(css(".cave")) == 24
  tab.click("The Twins: Charted")
  expect is_charted(tab)
}

test "a reload comes back to the same cave and chart, even after Undo" {
  tab = open_game()
  go_to(tab, "Limpet Hole", listed_as: "Uncharted")
  tab.click(cell(2, 2))
  tab.right_click(cell(2, 3))
  tab.click(cell(2, 4))
  tab.click("Undo")
  tab.reload()
  expect title(tab) == "2. Limpet Hole" and row_marks(tab, 2) == "?.#???"
}

test "two tabs on one cave keep each other's marks" {
  (first, second) = (open_game(), open_game())
  first.click(cell(2, 1))
  second.right_click(cell(2, 3))
  expect row_marks(first, 2) == ".?#??" and row_marks(second, 2) == ".?#??"
  expect first.is_disabled("Undo")
}

test "two tabs on different caves leave each other alone" {
  (first, second) = (open_game(), open_game())
  first.click(cell(2, 1))
  go_to(second, "Limpet Hole", listed_as: "Uncharted")
  second.click(cell(2, 2))
  expect title(first) == "1. The Twins" and first.is_enabled("Undo")
}

test "saved text that makes no sense gives a fresh start, with no message" {
  tab = open_game()
  tab.reload()
  fresh = tab.screen()
  tab.store(:local, "sea-cave", each("[", `{"open_cave":"Atlantis","charts":{"The Twins":"."}}`))
  tab.reload()
  expect title(tab) == "1. The Twins" and row_marks(tab, 2) == "?????"
  expect tab.screen() == fresh
}

test "the game goes on when nothing can be saved" {
  tab = open_game()
  tab.set_storage_full(true)
  solve(tab)
  tab.click("Next cave")
  go_to(tab, "The Twins", listed_as: "Charted")
  expect is_charted(tab)
}

test "after the last cave, there's the whole coast to look back on" {
  tab = open_game()
  names = atlas[1..].map(entry => "\"{entry.name}\"").join(",")
  tab.store(:local, "sea-cave", "\{\"charted\":[{names}]}")
  solve(tab)
  tab.click("See the whole coast")
  expect tab.is_visible("24 of 24 charted")
}

test "every kind of move is saved" {
  tab = open_game()
  tab.click(cell(1, 1))
  (buttons, marks) = each(
    ("Undo,Redo", ".^?^?"),
    ("Start over,Clear the chart", "?^?^?"),
    ("Hint,Clear it,Hint,Explain,Shade it", "?^#^?"),
  )

  for button in buttons.split(',') { tab.click(button) }
  tab.reload()
  expect row_marks(tab, 1) == marks
}

test "a double click on a cave opens it, and doesn't shade the cell beneath" {
  tab = open_game()
  tab.click("Caves")
  tab.double_click("Selkie's Comb: Uncharted")
  expect title(tab) == "9. Selkie's Comb" and tab.is_disabled("Start over")
}

test "a press that's later or somewhere else isn't part of a double click" {
  tab = open_game()
  tab.click("Caves")
  first = point_in(tab.bounding_box("Selkie's Comb: Uncharted"))
  tab.click("Selkie's Comb: Uncharted")
  (is_later, shift) = each((true, 0.0), (false, 40.0))
  if is_later { wait_out_double_press() }
  tab.point_at(css("main"), first.x, first.y - shift)
  tab.pointer_down()
  tab.pointer_up()
  expect tab.is_enabled("Start over")
}

test "a double click beside a dialog closes it, and doesn't shade the cell beneath" {
  tab = open_game()
  tab.resize(1400, 1000)
  go_to(tab, "The Leviathan", listed_as: "Uncharted")
  beneath = cell_box(tab, 6, 1)
  tab.click("How to play")
  dialog = tab.bounding_box(css("dialog"))
  expect not dialog.overlaps(beneath)
  tab.point_at(css("dialog"), point_in(beneath).x - dialog.x, point_in(beneath).y - dialog.y)
  tab.double_click(css("dialog"))
  expect tab.count(css("dialog")) == 0 and tab.is_disabled("Start over")
}

test "a move doesn't save over another tab's marks that this one hasn't heard of yet" {
  tab = open_game()
  tab.store(:local, "sea-cave", `{"charts":{"The Twins":"???#.#..??????????"}}`, is_heard: false)
  tab.click(cell(3, 2))
  tab.reload()
  expect row_marks(tab, 2) == "#.#.." and row_marks(tab, 3) == "?.???"
}

type Move = click | key | end_of_drag | undo | redo | hint | other_cave

test "no move loses a save that this tab hasn't heard of, in this cave or another" {
  set_time_limit(120s)
  (move, level) = (each(Move.all), each(0, 1))
  tab = open_game()
  tab.click(cell(2, 2))
  tab.click(cell(2, 4))
  tab.click("Undo")
  if move == :hint {
    for button in ["Hint", "Explain"] { tab.click(button) }
  }

  if move == :end_of_drag { hold_finger(tab, 3, 2) }

  var theirs = saved_logbook(tab)
  var survey = theirs.survey_of(atlas[level])
  survey.shade(0, :rock)
  theirs.write(atlas[level].name, survey)
  tab.store(:local, "sea-cave", json.encode(theirs), is_heard: false)
  match move {
    :click => tab.click(cell(3, 2))
    :key => tab.press_in("The cliff", "space")
    :end_of_drag => tab.finger_up()
    :undo => tab.click("Undo")
    :redo => tab.click("Redo")
    :hint => tab.click("Shade it")
    :other_cave => go_to(tab, "Limpet Hole")
  }

  expect saved_logbook(tab).survey_of(atlas[level]).chart[0] == :rock
}
