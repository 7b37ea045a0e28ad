// Trials, as they're played on the page.
import json
import test_tabs { BrowserTab, css, role }
import ./player {
  Pointer, almost_solve, cell, cell_number, contents, count_labels, flags, go_to, hold_finger,
  is_charted, label, let_it_draw, open_game, press_twice, remark, row_marks, saved_logbook,
  wait_out_double_press,
}
import ./rules/atlas { atlas }

with test_tabs

// The tag and the buttons have to agree.
fn is_in_trial(tab: BrowserTab) -> Bool {
  is_tagged = tab.is_visible("Trial in pencil")
  for button in ["Ink in", "Drop", "Rule out"] { expect tab.is_visible(button) == is_tagged }
  if is_tagged {
    expect not tab.is_visible("What if?") and not tab.is_visible("Hint")
  }

  is_tagged
}

// Without the pause, a button that has just replaced another would take this for a double click.
fn press(tab: BrowserTab, button: Str) {
  wait_out_double_press()
  tab.click(role(:button, button))
}

// The Twins has 18 cells to shade.
fn is_blank(tab: BrowserTab) -> Bool { count_labels(tab, "unknown") == 18 }

test "pencil can flag a reading, and Rule out inks the guess the other way" {
  tab = open_game()
  tab.click(cell(2, 2))
  press(tab, "What if?")
  tab.click(cell(2, 3))
  expect label(tab, 2, 3) == "Row 2, column 3: hollow, pencil, the guess" and flags(tab) == 1
  expect remark(tab) == "A reads 2 at high tide, but 3 cells of air already reach it."
  press(tab, "Rule out")
  expect contents(tab, 2, 2) == "hollow" and contents(tab, 2, 3) == "rock"
  expect flags(tab) == 0 and tab.is_visible("What if?") and not is_in_trial(tab)
}

test "Drop rubs the pencil out, Undo brings it back, and Ink in keeps it" {
  tab = open_game()
  tab.click(cell(2, 2))
  for button in ["What if?", "Rock"] { press(tab, button) }
  tab.drag(cell(2, 2), cell(2, 4))
  pencilled = [2, 3, 4].map(column => contents(tab, 2, column))
  expect pencilled == ["hollow", "rock, pencil, the guess", "rock, pencil"]
  press(tab, "Drop")
  expect [2, 3, 4].map(column => contents(tab, 2, column)) == ["hollow", "unknown", "unknown"]
  press(tab, "Undo")
  expect [2, 3, 4].map(column => contents(tab, 2, column)) == pencilled and is_in_trial(tab)
  press(tab, "Ink in")
  expect [2, 3, 4].map(column => contents(tab, 2, column)) == ["hollow", "rock", "rock"]
}

test "once the guess is rubbed out, the next cell to be pencilled takes over" {
  tab = open_game()
  press(tab, "What if?")
  for column in [2, 4, 2] { tab.click(cell(2, column)) }
  expect tab.is_disabled("Rule out") and contents(tab, 2, 4) == "hollow, pencil"
  tab.click(cell(3, 3))
  tab.right_click(cell(3, 3))
  expect contents(tab, 3, 3) == "rock, pencil, the guess" and tab.is_enabled("Rule out")
  tab.press("r")
  expect contents(tab, 3, 3) == "hollow" and contents(tab, 2, 4) == "unknown"
}

test "a trial outlasts a change of cave and a reload, and another tab can end it" {
  set_time_limit(120s)
  tab = open_game()
  press(tab, "What if?")
  for column in [4, 2] { tab.click(cell(2, column)) }
  go_to(tab, "Limpet Hole")
  expect not is_in_trial(tab)
  tab.reload()
  wait_out_double_press()
  go_to(tab, "The Twins", listed_as: "Begun")
  expect contents(tab, 2, 4) == "hollow, pencil, the guess"
    and contents(tab, 2, 2) == "hollow, pencil"
  press(tab, "Start over")
  second = open_game()
  expect tab.is_visible("Clear this chart?")
  press(second, "Drop")
  expect not tab.is_visible("Clear this chart?")
  for either in [tab, second] { expect is_blank(either) and not is_in_trial(either) }
}

test "the move that solves the cave inks the trial in, and Undo brings that back" {
  set_time_limit(120s)
  tab = open_game()
  tab.click(cell(2, 2))
  press(tab, "What if?")
  for (row, column) in [(1, 5), (2, 4), (2, 5), (3, 2), (3, 3), (3, 4), (4, 4), (4, 5)] {
    tab.click(cell(row, column))
  }

  expect is_charted(tab) and count_labels(tab, "pencil") == 0
  expect saved_logbook(tab).charted == ["The Twins"] and not is_in_trial(tab)
  tab.press("ctrl+z")
  expect is_in_trial(tab) and count_labels(tab, "hollow, pencil") == 7
  expect contents(tab, 1, 5) == "hollow, pencil, the guess" and contents(tab, 4, 5) == "unknown"
}

test "a trial acts out the reason that's on show, even from a double click" {
  set_time_limit(120s)
  tab = open_game()
  go_to(tab, "The Leviathan")
  for button in ["Hint", "Explain"] { press(tab, button) }
  press_twice(tab, "What if?", :mouse)
  expect contents(tab, 3, 2) == "rock, pencil, the guess" and count_labels(tab, "pencil") == 4
  for column in 1..=3 { expect contents(tab, 4, column) == "hollow, pencil" }
  expect flags(tab) == 1 and tab.is_visible("A at high tide: 4, too much air")
  expect remark(tab) == "A reads 4 at high tide, but 5 cells of air already reach it."
  expect contents(tab, 3, 1) == "blowhole A, with 5/4 of its air"
  before = tab.screen()
  tab.press("h")
  expect tab.screen() == before
  press(tab, "Rule out")
  expect contents(tab, 3, 2) == "hollow" and count_labels(tab, "pencil") == 0
  expect saved_logbook(tab).charts.values().map(chart => chart.replace("?", "")) == ["."]
}

const thunder_reason = "It's rock. If it were hollow, B would need 5 cells to reach the water at high tide, but it reads 4."

fn act_out_in_thunder_hole() -> BrowserTab {
  tab = open_game()
  go_to(tab, "Thunder Hole")
  tab.press("a")
  for button in ["Hint", "Explain", "What if?"] { press(tab, button) }
  tab
}

test "a reason that's acted out without raising a flag stays as the remark, until a move" {
  set_time_limit(120s)
  tab = act_out_in_thunder_hole()
  expect contents(tab, 1, 6) == "hollow, pencil, the guess" and count_labels(tab, "pencil") == 1
  expect flags(tab) == 0 and remark(tab) == thunder_reason
  for key in ["1", "b", "b", "a", "h", "w"] { tab.press(key) }
  for button in ["Start over", "Keep it"] { press(tab, button) }
  expect remark(tab) == thunder_reason
  wait_out_double_press()
  tab.click(cell(1, 6))
  expect remark(tab) == "0 of 12 readings met."
}

type Dismissal = ink_in | undo_and_redo | reading | other_tab

test "whatever else would put a hint away puts that reason away too" {
  set_time_limit(120s)
  tab = act_out_in_thunder_hole()
  match each(Dismissal.all) {
    :ink_in => tab.press("i")
    :undo_and_redo => for key in ["ctrl+z", "ctrl+shift+z"] { tab.press(key) }
    :reading => for _ in 0..2 { tab.click("B at high tide: 4") }
    :other_tab => open_game().right_click(cell(6, 1))
  }

  expect remark(tab) == "0 of 12 readings met." and contents(tab, 1, 6).starts_with("hollow")
}

test "a reason isn't acted out on a chart that another tab turns out to have changed" {
  tab = open_game()
  for button in ["Hint", "Explain"] { press(tab, button) }
  tab.store(:local, "sea-cave", `{"charts":{"The Twins":"???#.#..??????????"}}`, is_heard: false)
  press(tab, "What if?")
  expect is_in_trial(tab) and count_labels(tab, "pencil") == 0 and row_marks(tab, 2) == "#.#.."
  expect remark(tab) == "1 of 6 readings met."
}

test "there's no hint in a trial that another tab turns out to have started" {
  tab = open_game()
  tab.store(:local, "sea-cave", `{"trials":{"The Twins":"??????????????????"}}`, is_heard: false)
  tab.press("h")
  expect is_in_trial(tab) and count_labels(tab, "ringed") == 0
}

test "pencil can be cut off, and Start over clears both ink and pencil in one move" {
  tab = open_game()
  rocks = [(1, 1), (2, 2), (3, 1)]
  for (row, column) in rocks { tab.right_click(cell(row, column)) }
  tab.press("w")
  tab.click(cell(2, 1))
  expect contents(tab, 2, 1) == "hollow, pencil, the guess, cut off from the sea"
  for button in ["Start over", "Clear the chart"] { press(tab, button) }
  expect is_blank(tab) and not is_in_trial(tab)
  press(tab, "Undo")
  for (row, column) in rocks { expect contents(tab, row, column) == "rock" }
  expect contents(tab, 2, 1) == "hollow, pencil, the guess, cut off from the sea"
}

test "an old logbook opens as ink on a small phone, where double taps act once" {
  set_time_limit(120s)
  tab = open_game()
  tab.resize(320, 640)
  tab.store(:local, "sea-cave", `{"charts":{"The Twins":"???#.#..??????????"}}`)
  tab.reload()
  inked = [1, 2, 3, 4, 5].map(column => contents(tab, 2, column))
  expect inked == ["rock", "hollow", "rock", "hollow", "hollow"] and not is_in_trial(tab)
  board = tab.bounding_box(css("#board"))
  press_twice(tab, "What if?", :finger)
  expect is_in_trial(tab) and count_labels(tab, "pencil") == 0
  expect tab.bounding_box(css("#board")) == board
  press_twice(tab, "Drop", :finger)
  expect not is_in_trial(tab) and tab.is_visible("Hint") and tab.count(css("dialog")) == 0
  expect [1, 2, 3, 4, 5].map(column => contents(tab, 2, column)) == inked
}

test "an empty trial is kept and reaches other tabs, but is nothing to clear or to call begun" {
  set_time_limit(120s)
  (tab, second) = (open_game(), open_game())
  press(second, "Hint")
  press(tab, "What if?")
  expect is_in_trial(second) and count_labels(second, "ringed") == 0
  tab.reload()
  expect is_in_trial(tab) and tab.is_disabled("Start over")
  for cave in ["Limpet Hole", "The Twins"] { go_to(tab, cave, listed_as: "Uncharted") }
  expect is_in_trial(tab)
}

test "tallies and bubbles count the pencil" {
  tab = open_game()
  press(tab, "What if?")
  for row in [1, 2] { tab.right_click(cell(row, 3)) }
  tab.click(cell(2, 2))
  tab.click("A at high tide: 2, met")
  expect contents(tab, 1, 2) == "blowhole A, with 2/2 of its air"
    and count_labels(tab, "could reach") == 2
}

test "a touch that the browser takes over gives the guess back" {
  tab = open_game()
  press(tab, "What if?")
  tab.click(cell(2, 2))
  hold_finger(tab, 2, 2)
  expect tab.is_disabled("Rule out")
  tab.cancel_touch()
  expect contents(tab, 2, 2) == "hollow, pencil, the guess"
}

test "no move in a trial spoils what another tab has made of it, even if this one hasn't heard" {
  set_time_limit(120s)
  (is_inked, target) =
    each((false, "Drop"), (false, "Rule out"), (true, "Drop"), (true, "the guess"))
  tab = open_game()
  tab.press("w")
  tab.click(cell(2, 2))
  var theirs = saved_logbook(tab)
  var survey = theirs.survey_of(atlas[0])
  survey.shade(cell_number(2, 1), :rock)
  if is_inked { survey.end_trial(:ink_in) }
  theirs.write("The Twins", survey)
  tab.store(:local, "sea-cave", json.encode(theirs), is_heard: false)
  if target == "the guess" { tab.click(cell(2, 2)) } else { tab.click(target) }
  expect saved_logbook(tab) == theirs
    and row_marks(tab, 2) == "#.???"
    and is_in_trial(tab) != is_inked
}

test "pressing twice on any of a trial's buttons acts once, whatever takes its place" {
  set_time_limit(180s)
  (pointer, width, height) =
    each((Pointer.mouse, 1000, 700), (Pointer.finger, 390, 700), (Pointer.finger, 844, 390))
  tab = open_game()
  tab.set_reduced_motion(true)
  almost_solve(tab)
  tab.resize(width, height)
  for (column, ending, marks) in [
    (1, "Drop", "???.?"), (1, "Ink in", "#??.?"), (5, "Rule out", "###.."),
  ] {
    expect tab.is_visible("Hint")
    press_twice(tab, "What if?", pointer)
    expect is_in_trial(tab)
    tab.right_click(cell(4, column))
    press_twice(tab, ending, pointer)
    expect not is_in_trial(tab) and row_marks(tab, 4) == marks
  }
}

test "each press of Enter on a trial's button counts, however quick" {
  tab = open_game()
  tab.focus("What if?")
  for is_expected in [true, false, true, false] {
    tab.press("enter")
    expect is_in_trial(tab) == is_expected
  }
}

test "when a focused button goes, the focus passes to one that replaces it" {
  set_time_limit(120s)
  tab = open_game()
  almost_solve(tab)
  tab.focus("Hint")
  for (key, heir) in [
    ("w", "Drop"), ("enter", "What if?"), ("space", "Drop"), ("ctrl+z", "What if?"),
  ] {
    tab.press(key)
    expect (key, tab.is_focused(heir)) == (key, true)
  }

  press(tab, "What if?")
  expect tab.is_focused("Drop")
  press(tab, "Ink in")
  expect tab.is_focused("What if?")
  tab.press("w")
  tab.right_click(cell(4, 5))
  tab.press_in("Rule out", "enter")
  expect tab.is_focused("Next cave")
  tab.press("ctrl+z")
  expect tab.is_focused("Drop")

  // The keys still work if Rule out is disabled while it has the focus.
  tab.press_in("Rule out", "ctrl+z")
  let_it_draw()
  tab.press("d")
  expect not is_in_trial(tab)
}

test "the focus passes on when another tab starts a trial, but never from a button that stays" {
  tab = open_game()
  tab.focus("What if?")
  tab.store(:local, "sea-cave", `{"trials":{"The Twins":"??????????????????"}}`)
  expect tab.is_focused("Drop")
  for key in ["d", "w"] {
    tab.press_in("Rock", key)
    expect tab.is_focused("Rock") and is_in_trial(tab) == (key == "w")
  }
}

// The sizes take in both sides of each breakpoint.
test "in any window, the buttons fit, and the board stays put when a trial starts or solves it" {
  set_time_limit(180s)
  tab = open_game()
  tab.set_reduced_motion(true)
  almost_solve(tab)
  tab.press("w")
  tab.click(cell(4, 5))
  height = each(300, 511, 640)
  for width in [320, 360, 447, 448, 576, 577, 671, 672, 1280] {
    tab.resize(width, height)
    board = tab.bounding_box(css("#board"))
    for key in ["ctrl+z", "ctrl+z", "ctrl+shift+z", "ctrl+shift+z"] {
      tab.press(key)
      expect (width, tab.bounding_box(css("#board")), do_buttons_fit(tab)) == (width, board, true)
    }
  }
}

fn do_buttons_fit(tab: BrowserTab) -> Bool {
  tools = tab.bounding_box(css(".tools"))
  buttons = tab.bounding_boxes(css(".tools button, .tools label"))
  for i, button in buttons {
    if button.y < tools.y - 0.5 or button.y + button.height > tools.y + tools.height + 0.5 {
      return false
    }

    if button.x < 0.0 or buttons[..i].any(other => other.overlaps(button)) { return false }
  }

  not tab.overflows_horizontally(css("html"))
    and not tab.texts(css(".pill")).any(name => tab.overflows_horizontally(role(:button, name)))
}
