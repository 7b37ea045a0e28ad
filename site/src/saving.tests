// What's kept between visits.
import test_tabs
import ./player { cell, first_visit, go_to, is_charted, open_game, remark, row_marks, solve, title }

with test_tabs

test "a reload comes back to the same cave and chart, even after Undo" {
  tab = open_game()
  go_to(tab, "Limpet Hole", listed_as: "Uncharted")
  tab.click(cell(2, 2))
  tab.right_click(cell(2, 3))
  tab.click(cell(2, 4))
  tab.click("Undo")
  tab.reload()
  expect title(tab) == "2. Limpet Hole" and row_marks(tab, 2) == "?.#???"
}

test "every kind of move is saved" {
  tab = open_game()
  tab.click(cell(1, 1))
  (buttons, marks) = each(
    ("Undo,Redo", ".^?^?"),
    ("Start over,Clear the chart", "?^?^?"),
    ("Hint,Clear it,Hint,Explain,Shade it", "?^#^?"),
  )

  for button in buttons.split(',') { tab.click(button) }
  tab.reload()
  expect row_marks(tab, 1) == marks
}

test "saved text that makes no sense gives a fresh start, with no message" {
  tab = open_game()
  tab.reload()
  fresh = tab.screen()
  tab.store(:local, "sea-cave", each("[", `{"open_cave":"Atlantis","charts":{"The Twins":"."}}`))
  tab.reload()
  expect title(tab) == "1. The Twins" and row_marks(tab, 2) == "?????"
  expect tab.screen() == fresh
}

// R and H are a guess's symbols, which mean nothing in ink.
test "an unknown symbol in saved ink loses only its own cell" {
  tab = first_visit()
  tab.store(
    :local,
    "sea-cave",
    `{"charts":{"The Twins":"#x?#.#????????????"}}`.replace("x", each("x", "R", "H")),
  )
  tab.reload()
  expect row_marks(tab, 1) == "#^?^?" and row_marks(tab, 2) == "#.#??"
  expect remark(tab) == "1 of 6 readings met."
}

test "the game goes on when nothing can be saved" {
  tab = open_game()
  tab.set_storage_full(true)
  solve(tab)
  tab.click("Next cave")
  go_to(tab, "The Twins", listed_as: "Charted")
  expect is_charted(tab)
}
