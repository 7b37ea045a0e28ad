import test_tabs { BrowserTab }
import ../player {
  brush, cell, choose_tide, contents, count_labels, first_visit, go_to, hold_finger, hold_mouse,
  label, move_finger, move_mouse, open_game, remark, row_marks,
}
import ../rules/cave { Tide }

with test_tabs

test "a click shades a cell with the brush, and a second click rubs it out" {
  tab = open_game()
  tab.click(cell(2, 1))
  tab.click("Rock")
  tab.click(cell(2, 2))
  expect row_marks(tab, 2) == ".#???"
  tab.click(cell(2, 1))
  tab.click(cell(2, 2))
  expect row_marks(tab, 2) == "#????"
}

test "the right button shades with the other brush" {
  tab = open_game()
  tab.right_click(cell(2, 1))
  tab.click("Rock")
  tab.right_click(cell(2, 5))
  expect row_marks(tab, 2) == "#???."
}

fn shift_click(tab: BrowserTab, row: Int, column: Int) {
  tab.key_down("shift")
  tab.click(cell(row, column))
  tab.key_up("shift")
}

test "so does Shift, and the chosen brush stays" {
  tab = first_visit()
  shift_click(tab, 2, 1)
  expect contents(tab, 2, 1) == "rock" and brush(tab) == "Hollow"
  tab.press("b")
  shift_click(tab, 2, 2)
  expect contents(tab, 2, 2) == "hollow" and remark(tab) == "1 of 6 readings met."
}

test "what's given can't be shaded, and leaves nothing to undo" {
  tab = open_game()
  tab.click(cell(1, 2))
  tab.click(cell(5, 1))
  expect row_marks(tab, 1) == "?^?^?" and row_marks(tab, 5) == "####."
  expect tab.is_disabled("Undo")
}

test "a drag is undone and redone as one move" {
  tab = open_game()
  tab.drag(cell(3, 1), cell(3, 4))
  expect row_marks(tab, 3) == "....?"
  tab.click("Undo")
  expect row_marks(tab, 3) == "?????" and tab.is_disabled("Undo")
  tab.click("Redo")
  expect row_marks(tab, 3) == "....?" and tab.is_disabled("Redo")
}

test "starting over can be undone" {
  tab = open_game()
  expect tab.is_disabled("Start over")
  tab.click(cell(2, 1))
  tab.click("Start over")
  tab.click("Clear the chart")
  expect row_marks(tab, 2) == "?????"
  tab.click("Undo")
  expect row_marks(tab, 2) == ".????"
}

test "a drag that's let go off the board ends there" {
  tab = open_game()
  hold_mouse(tab, 3, 2)
  tab.point_at(cell(3, 1), -150.0, 20.0)
  tab.pointer_up()
  tab.hover(cell(3, 5))
  expect row_marks(tab, 3) == "..???"
}

test "a touch that the browser takes over leaves no marks" {
  tab = open_game()
  hold_finger(tab, 3, 1)
  move_finger(tab, 3, 3)
  expect row_marks(tab, 3) == "...??"
  tab.cancel_touch()
  expect row_marks(tab, 3) == "?????" and tab.is_disabled("Undo")
}

test "a second finger neither shades nor ends the first one's stroke" {
  tab = open_game()
  hold_finger(tab, 3, 1)
  hold_finger(tab, 2, 5, finger: 2)
  move_finger(tab, 2, 4, finger: 2)
  tab.finger_up(finger: 2)
  move_finger(tab, 3, 2)
  tab.finger_up()
  expect row_marks(tab, 2) == "?????" and row_marks(tab, 3) == "..???"
}

test "a drag ends when the page loses the focus" {
  tab = open_game()
  hold_mouse(tab, 3, 1)
  tab.hide()
  tab.show()
  move_mouse(tab, 3, 4)
  expect row_marks(tab, 3) == ".????" and tab.is_enabled("Undo")
}

test "a blowhole keeps a tally of its air at the present tide" {
  tab = open_game()
  tab.drag(cell(1, 4), cell(4, 4))
  var tallies = List<Text>()
  for stop in Tide.all {
    choose_tide(tab, stop)
    tallies.push(label(tab, 1, 4))
  }

  expect tallies
    == ["4/11", "3/9", "2/4"].map(tally => "Row 1, column 4: blowhole B, with {tally} of its air")
}

test "a hint's cell is labelled as ringed until it's shaded" {
  tab = open_game()
  for button in ["Hint", "Explain"] {
    tab.click(button)
    expect label(tab, 1, 3) == "Row 1, column 3: unknown, ringed"
      and count_labels(tab, "ringed") == 1
  }

  tab.click("Shade it")
  expect label(tab, 1, 3) == "Row 1, column 3: rock" and count_labels(tab, "ringed") == 0
}

test "a cut-off hollow's label says so, before it tells of a ring" {
  tab = open_game()
  for (row, column) in [(1, 1), (2, 2), (3, 1)] { tab.right_click(cell(row, column)) }
  tab.click(cell(2, 1))
  expect label(tab, 2, 1) == "Row 2, column 1: hollow, cut off from the sea"
  tab.click("Hint")
  expect label(tab, 2, 1) == "Row 2, column 1: hollow, cut off from the sea, ringed"
}

test "a given hollow's label says when it's cut off too" {
  tab = open_game()
  tab.right_click(cell(4, 5))
  expect label(tab, 1, 2)
    == "Row 1, column 2: blowhole A, with 1/11 of its air, cut off from the sea"
  go_to(tab, "Lantern Gallery")
  for (row, column) in [(5, 3), (6, 2), (6, 4), (7, 3)] { tab.right_click(cell(row, column)) }
  expect label(tab, 6, 3) == "Row 6, column 3: hollow, given, cut off from the sea"
}

test "the small marks are in the labels once a hint is explained" {
  set_time_limit(120s)
  tab = open_game()
  go_to(tab, "The Leviathan")
  tab.click("Hint")
  expect label(tab, 3, 2) == "Row 3, column 2: unknown, ringed" and count_labels(tab, "small") == 0
  tab.click("Explain")
  expect count_labels(tab, "small") == 3
  for column in 1..=3 {
    expect label(tab, 4, column) == "Row 4, column {column}: unknown, small hollow mark"
  }
}

test "a pressed reading's bubbles are in the labels, and follow the tide" {
  tab = open_game()
  tab.click("A at high tide: 2")
  expect count_labels(tab, "could reach") == 8
  for (row, column) in [(1, 1), (1, 3), (1, 5), (2, 1), (2, 2), (2, 3), (2, 4), (2, 5)] {
    expect label(tab, row, column).ends_with(": unknown, A's air could reach here")
  }

  tab.click("A at high tide: 2")
  expect count_labels(tab, "could reach") == 0
  tab.click("B at high tide: 4")
  tab.press("2")
  expect count_labels(tab, "could reach") == 13
  expect label(tab, 3, 1) == "Row 3, column 1: unknown, B's air could reach here"
}
