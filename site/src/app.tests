import test_tabs { BrowserTab, css }
import ./player { cell_box, go_to, open_game }

with test_tabs

test "the widest and the tallest caves fit a phone, whichever way it's held" {
  set_time_limit(120s)
  tab = open_game()
  go_to(tab, each("The Leviathan", "Giant's Bellows"))
  (width, height) = each((360, 640), (844, 390))
  tab.resize(width, height)
  expect not tab.overflows_horizontally(css("html"))
  for box in tab.bounding_boxes(css("button, input, .sign, .legend, #board")) {
    expect box.x >= 0.0 and box.x + box.width <= F64(width)
    expect box.y >= 0.0 and box.y + box.height <= F64(height)
  }

  expect cell_box(tab, 4, 1).width >= 22.0
}

test "a short window still has a board to play on" {
  tab = open_game()
  tab.resize(568, 320)
  expect cell_box(tab, 4, 1).width >= 18.0
}

// The page may scroll down, but never sideways. The sizes take in both sides of each breakpoint.
test "in any window, the cells can be pressed and no part of the page covers another" {
  set_time_limit(180s)
  tab = open_game()
  tab.set_reduced_motion(true)

  // These have the longest tips, the most columns and the most rows.
  go_to(tab, each("The Twins", "Siren's Throat", "The Leviathan", "Giant's Bellows"))
  for width in [320, 448, 576, 577, 1280] {
    for height in [200, 300, 400, 511, 512, 900] {
      tab.resize(width, height)
      expect (width, height, layout_faults(tab)) == (width, height, [])
    }
  }
}

fn layout_faults(tab: BrowserTab) -> List<Text> {
  var faults = List<Text>()
  if cell_box(tab, 4, 1).width < 18.0 { faults.push("the cells are tiny") }
  if tab.overflows_horizontally(css("html")) { faults.push("it's too wide") }
  page = tab.bounding_box(css("main"))
  parts = tab.bounding_boxes(css("hgroup, nav, .sign, .tide, #board, .remark p, .tools"))
  for i, part in parts {
    if part.y < page.y or part.y + part.height > page.y + page.height {
      faults.push("part {i} is off the page")
    }

    if parts[..i].any(other => other.overlaps(part)) { faults.push("part {i} covers another") }
  }

  faults
}

test "nothing that's done at random breaks the page" {
  set_time_limit(120s)
  open_game().run_random_steps(60)
}
