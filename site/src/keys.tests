import test_tabs { BrowserTab, role }
import ./player {
  almost_solve, cell, contents, first_visit, go_to, hold_finger, hold_mouse, is_charted,
  move_finger, move_mouse, open_game, place, remark, row_marks, saved_logbook, solve,
  solve_by_clicks, tide,
}

with test_tabs

test "the board can be shaded from the keyboard" {
  tab = open_game()
  tab.focus("The cliff")
  for key in ["left", "down", "space", "right", "shift+space", "right", "b", "enter"] {
    tab.press(key)
  }

  expect row_marks(tab, 2) == ".##??"
  tab.press("space")
  expect row_marks(tab, 2) == ".#???"
  tab.press("ctrl+z")
  tab.press("ctrl+z")
  expect row_marks(tab, 2) == ".#???"
  tab.press("ctrl+shift+z")
  expect row_marks(tab, 2) == ".##??"
}

test "the number keys set the tide, and H asks for a hint" {
  tab = open_game()
  for (key, name) in [("3", "High"), ("2", "Middle"), ("1", "Low")] {
    tab.press(key)
    expect tide(tab) == name
  }

  tab.press("h")
  expect tab.is_visible("Explain")
}

fn hold_key(tab: BrowserTab, key: Str) {
  tab.key_down(key)
  for _ in 0..3 { tab.key_repeat(key) }
  tab.key_up(key)
}

test "H and Space act once, however long they're held" {
  tab = first_visit()
  hold_key(tab, "h")
  expect contents(tab, 1, 3) == "unknown, ringed" and tab.is_visible("Explain")
  tab.focus("The cliff")
  for key in ["down", "left"] { tab.press(key) }
  hold_key(tab, "space")
  expect contents(tab, 2, 2) == "hollow"
  tab.click("Undo")
  expect contents(tab, 2, 2) == "unknown" and tab.is_disabled("Undo")
}

test "keys don't shade a solved cave, or one that's behind a dialog" {
  tab = open_game()
  solve(tab)
  tab.press("space")
  tab.press("h")
  expect is_charted(tab)
  tab.click("Caves")
  tab.press("ctrl+z")
  tab.press("escape")
  expect is_charted(tab)
}

test "Undo in the middle of a drag takes back the drag, and ends it" {
  tab = open_game()
  hold_mouse(tab, 3, 1)
  move_mouse(tab, 3, 2)
  tab.press("ctrl+z")
  move_mouse(tab, 3, 4)
  tab.pointer_up()
  expect row_marks(tab, 3) == "?????" and tab.is_disabled("Undo")
}

fn has_trial(tab: BrowserTab) -> Bool { saved_logbook(tab).trials.has("The Twins") }

test "W starts a trial, where keys shade in pencil and leave ink alone, and I, D or R ends it" {
  (ending, marks) = each(("i", "?..#?"), ("d", "?.???"), ("r", "?.#??"))
  tab = open_game()
  tab.click(cell(2, 2))
  for key in "w space shift+space right space right shift+space right space space".words() {
    tab.press(key)
  }

  expect [2, 3, 4, 5].map(column => contents(tab, 2, column))
    == ["hollow", "hollow, pencil, the guess", "rock, pencil", "unknown"]
  expect has_trial(tab)
  tab.press(ending)
  expect row_marks(tab, 2) == marks and not has_trial(tab) and tab.is_focused("The cliff")
}

test "a key that's off neither puts a hint away nor ends a stroke" {
  tab = open_game()
  for key in ["h", "i", "d", "r"] { tab.press(key) }
  expect tab.is_visible("Explain") and tab.is_disabled("Undo")
  tab.press("w")
  expect contents(tab, 1, 3) == "unknown" and remark(tab) == "0 of 6 readings met."
  hold_finger(tab, 1, 2)
  for key in ["r", "h", "w"] { tab.press(key) }
  expect contents(tab, 1, 3) == "unknown"
  move_finger(tab, 2, 2)
  tab.finger_up()
  expect contents(tab, 2, 2) == "hollow, pencil, the guess"
}

test "a stroke that's under way ends before a trial starts or ends, and each is one move" {
  tab = open_game()
  for (column, key) in [(1, "w"), (3, "r")] {
    hold_finger(tab, 3, column)
    tab.press(key)
    move_finger(tab, 3, column + 1)
    tab.finger_up()
  }

  states = [("?????", false), (".????", false), (".????", true), (".?.??", true), (".?#??", false)]
  for state in reverse states {
    expect (row_marks(tab, 3)[..], has_trial(tab)) == state
    tab.press("ctrl+z")
  }

  for state in states {
    expect (row_marks(tab, 3)[..], has_trial(tab)) == state
    tab.press("ctrl+shift+z")
  }
}

test "a stroke that solves the cave inks the trial in, whichever key ends it" {
  tab = open_game()
  almost_solve(tab)
  tab.press("w")
  hold_finger(tab, 4, 4)
  move_finger(tab, 4, 5)
  expect contents(tab, 4, 5) == "hollow, pencil, the guess"
  tab.press_in("The cliff", each("d", "r", "space"))
  expect is_charted(tab) and row_marks(tab, 4) == "###.."
}

test "a key that solves the cave ends the trial, and no other can start" {
  tab = open_game()
  almost_solve(tab)
  for key in "w right right down {each("space", "shift+space r")} w".words() { tab.press(key) }
  expect is_charted(tab) and contents(tab, 4, 5) == "hollow"
  expect saved_logbook(tab).charted == ["The Twins"] and not has_trial(tab)
  tab.press("ctrl+z")
  expect has_trial(tab)
}

test "a trial's keys do nothing while Start over's question is up" {
  tab = open_game()
  is_trying = each(false, true)
  if is_trying { tab.press("w") }
  tab.click(cell(2, 2))
  before = saved_logbook(tab)
  tab.click("Start over")
  for key in ["w", "i", "d", "r"] { tab.press(key) }
  expect tab.is_visible("Keep it") and saved_logbook(tab) == before
}

test "with nothing to redo, Redo's key leaves an acted-out reason as the remark" {
  set_time_limit(120s)
  tab = open_game()
  go_to(tab, "Thunder Hole")
  for key in ["h", "h", "w", "ctrl+shift+z"] { tab.press(key) }
  expect remark(tab)
    == "It's rock. If it were hollow, B would need 5 cells to reach the water at high tide, but it reads 4."
  tab.press("ctrl+z")
  expect tab.is_disabled("Start over") and tab.is_visible("What if?")
}

test "with nothing to undo or redo, their keys leave a hint and a stroke alone" {
  set_time_limit(120s)
  tab = open_game()
  for key in ["h", "ctrl+z", "ctrl+shift+z"] { tab.press(key) }
  expect contents(tab, 1, 3) == "unknown, ringed" and tab.is_visible("Explain")
  hold_mouse(tab, 2, 2)
  tab.press("ctrl+shift+z")
  move_mouse(tab, 3, 2)
  tab.pointer_up()
  expect contents(tab, 2, 2) == "hollow" and contents(tab, 3, 2) == "hollow"
  tab.press("ctrl+z")
  expect tab.is_disabled("Start over") and tab.is_disabled("Undo")
}

test "the keys for Undo and Redo work in a solved cave" {
  set_time_limit(120s)
  tab = open_game()
  solve_by_clicks(tab)
  expect is_charted(tab)
  tab.press("ctrl+z")
  expect contents(tab, 4, 5) == "unknown" and remark(tab) == "4 of 6 readings met."
  tab.press("ctrl+shift+z")
  expect is_charted(tab)
}

type Past = nothing | a_move | an_undone_move
type Busy = reading_a_sign | idle_stroke | shading_stroke

// Every shortcut has to be listed here, so a new one has to say when it's off.
fn is_off(shortcut: Shortcut, past: Past, busy: Busy, is_in_trial: Bool) -> Bool {
  has_shaded = past == :a_move or busy == :shading_stroke
  match shortcut {
    :tide(_) | :swap_brush | :auto_wall => false
    :hint | :begin_trial => is_in_trial
    :end_trial(ending) => not is_in_trial or (ending == :rule_out and not has_shaded)
    :undo => not has_shaded
    :redo => past != :an_undone_move or busy == :shading_stroke
  }
}

test "a key is off just when its button is, and then it does nothing at all" {
  set_time_limit(120s)
  (past, busy, is_in_trial) = (each(Past.all), each(Busy.all), each(false, true))
  tab = open_game()
  tab.set_reduced_motion(true)
  if is_in_trial {
    tab.press("w")
    tab.reload()
  }

  if past != :nothing { tab.click(cell(1, 5)) }
  if past == :an_undone_move { tab.click("Undo") }
  if busy == :reading_a_sign {
    tab.click("A at high tide: 2")
  } else {
    hold_mouse(tab, if busy == :idle_stroke { 1 } else { 2 }, 2)
  }

  before = (tab.screen(), place(tab), saved_logbook(tab))
  off = commands.filter(command => is_off(command.id, past, busy, is_in_trial))
  for command in off {
    tab.press(command.keys.replace("mod", "ctrl"))
    expect (command.label, (tab.screen(), place(tab), saved_logbook(tab)))
      == (command.label, before)
  }

  for command in commands.filter(command => tab.count(role(:button, command.label)) == 1) {
    is_disabled = tab.is_disabled(role(:button, command.label))
    expect (command.label, is_disabled) == (command.label, off.has(command))
  }

  if busy != :reading_a_sign {
    move_mouse(tab, 3, 2)
    expect row_marks(tab, 3) == "?.???"
  }
}
