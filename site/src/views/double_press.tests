// The second half of a double press misses what the first uncovers. Trials, Auto wall and Start
// over test their own buttons.
import test_tabs { css, role }
import ../player {
  Pointer, cave_button, cell, cell_box, go_to, open_game, point_in, press_twice, saved_logbook,
  solve, title, wait_out_double_press,
}
import ../rules/atlas { atlas }

with test_tabs

test "a double click on a cave opens it, and doesn't shade the cell beneath" {
  tab = open_game()
  tab.click("Caves")
  tab.double_click("Selkie's Comb: Uncharted")
  expect title(tab) == "9. Selkie's Comb" and tab.is_disabled("Start over")
}

test "a press that's later or somewhere else isn't part of a double click" {
  tab = open_game()
  tab.click("Caves")
  first = point_in(tab.bounding_box("Selkie's Comb: Uncharted"))
  tab.click("Selkie's Comb: Uncharted")
  (is_later, shift) = each((true, 0.0), (false, 40.0))
  if is_later { wait_out_double_press() }
  tab.point_at(css("main"), first.x, first.y - shift)
  tab.pointer_down()
  tab.pointer_up()
  expect tab.is_enabled("Start over")
}

test "a double click beside a dialog closes it, and doesn't shade the cell beneath" {
  tab = open_game()
  tab.resize(1400, 1000)
  go_to(tab, "The Leviathan", listed_as: "Uncharted")
  beneath = cell_box(tab, 6, 1)
  tab.click("How to play")
  dialog = tab.bounding_box(css("dialog"))
  expect not dialog.overlaps(beneath)
  tab.point_at(css("dialog"), point_in(beneath).x - dialog.x, point_in(beneath).y - dialog.y)
  tab.double_click(css("dialog"))
  expect tab.count(css("dialog")) == 0 and tab.is_disabled("Start over")
}

test "no chart is changed by pressing twice on something that leads to it" {
  set_time_limit(180s)
  turn = each(0..3)
  (pointer, width, height) =
    [(Pointer.mouse, 1000, 700), (Pointer.finger, 390, 700), (Pointer.finger, 844, 390)][turn]
  tab = open_game()
  tab.set_reduced_motion(true)
  tab.set_frame_rate(1)
  tab.resize(width, height)
  go_to(tab, "Limpet Hole")
  tab.click(cell(2, 2))
  go_to(tab, "The Twins")
  solve(tab)
  charts = saved_logbook(tab).charts

  press_twice(tab, "Next cave", pointer)
  expect saved_logbook(tab).charts == charts

  // Each window takes a third of the caves.
  for cave_index in turn..atlas.size by 3 {
    entry = atlas[cave_index]
    tab.click("Caves")
    press_twice(tab, cave_button(entry.name), pointer)
    expect saved_logbook(tab).open_cave == entry.name and saved_logbook(tab).charts == charts
  }

  for dialog in ["Caves", "How to play"] {
    tab.click(role(:button, dialog))
    press_twice(tab, "Close", pointer)
    expect saved_logbook(tab).charts == charts
  }
}
