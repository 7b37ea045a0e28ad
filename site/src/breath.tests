import test_tabs { BrowserTab, wait }
import ./player { cell_box, choose_tide, color_in, open_game, solve, tide, top_of_row }

with test_tabs

// The tides that come, without repeats, over some seconds.
fn tides_during(tab: BrowserTab, seconds: Int) -> List<Text> {
  var seen = List<Text>()
  for _ in 0..seconds * 2 {
    if seen.last() != tide(tab) { seen.push(tide(tab)) }
    wait(500ms)
  }

  seen
}

test "a solved cave breathes, and waits while the player has the slider" {
  set_time_limit(120s)
  tab = open_game()
  solve(tab)
  expect tides_during(tab, 9) == ["Low", "Middle", "High", "Middle", "Low"]
  choose_tide(tab, :high)
  expect tides_during(tab, 6) == ["High"]
  expect tides_during(tab, 4).has("Low")
}

test "a solved cave's sea waits for as long as the float is held" {
  set_time_limit(120s)
  tab = open_game()
  tab.set_frame_rate(1)
  wait(2s)
  solve(tab)
  pole = tab.bounding_box("Tide")
  tab.finger_down("Tide", 28.0, top_of_row(tab, 5) - pole.y)
  wait(9s)
  expect tide(tab) == "Low"
  if each(false, true) { tab.cancel_touch() } else { tab.finger_up() }
  wait(5s)
  expect tide(tab) == "Low"
  wait(3s)
  expect tide(tab) == "Middle"
}

test "the sea stops when the cave is charted again" {
  set_time_limit(120s)
  tab = open_game()
  solve(tab)
  wait(2s)
  tab.click("Chart it again")
  expect tides_during(tab, 5) == ["Middle"]
}

test "the sea is still for someone who asks for less motion" {
  set_time_limit(120s)
  tab = open_game()
  tab.set_reduced_motion(true)
  solve(tab)
  expect tides_during(tab, 4) == ["Low"] and not is_spouting(tab)
  choose_tide(tab, :high)
  wait(1s)
  expect is_spouting(tab)
}

test "a solved cave's blowholes spout into the evening sky" {
  set_time_limit(120s)
  tab = open_game()
  solve(tab)
  wait(3600ms)
  expect is_spouting(tab)
}

// Whether there's white water over blowhole A, against an evening sky.
fn is_spouting(tab: BrowserTab) -> Bool {
  box = cell_box(tab, 1, 2)
  sky = color_in(tab, box, across: 1.5, down: -0.7)
  jet = [0.5, 0.6, 0.7].map(height => color_in(tab, box, down: -height))

  sky.g < 150 and jet.any(color => color.g > 200)
}
