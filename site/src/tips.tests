// The tips that some caves show over the remark. No test can tell whether a tip is true.
import test_tabs { css }
import ./player { almost_solve, cell, go_to, open_game, remark, tip }
import ./rules/atlas { atlas }

with test_tabs

test "a cave's tip shows until half of its readings are met" {
  tab = open_game()
  expect tab.has_text(css(".tip"), "A reads 2 at high tide")
  almost_solve(tab)
  expect tab.count(css(".tip")) == 0
}

test "The Twins' tip is still true once its cell has been dug" {
  tab = open_game()
  tab.click(cell(2, 2))
  expect tip(tab).ends_with(". A reads 2 at high tide, so the cell below it must be hollow.")
  expect remark(tab) == "1 of 6 readings met."
}

test "Otter's Stair's tip counts the dry chambers that a falling tide joins up" {
  tab = open_game()
  tab.resize(320, 640)
  go_to(tab, "Otter's Stair")
  expect tip(tab)
    == "Subtract one reading from the next to see how much air a falling tide adds. That includes any dry chamber that joins up."
}

test "Siren's Throat's tip tells of trials" {
  tab = open_game()
  go_to(tab, "Siren's Throat")
  expect tab.has_text(css(".tip"), "Press What if? to start a trial")
}

// A tip stays up while the chart changes, so an order to shade a cell would outlast being obeyed.
test "no tip tells the player to shade a cell" {
  for entry in atlas {
    orders = entry.tip.lower_ascii().words().list().filter(word => word is "dig" | "shade" | "rub")
    expect (entry.name, orders) == (entry.name, [])
  }
}

test "every tip shows whole on a small phone, whichever way it's held" {
  set_time_limit(120s)
  tab = open_game()
  tab.set_reduced_motion(true)
  (width, height) = each((320, 640), (640, 320))
  tab.resize(width, height)
  for entry in atlas.filter(entry => not entry.tip.is_empty()) {
    go_to(tab, entry.name)
    expect tip(tab) == entry.tip and not tab.overflows_horizontally(css(".remark"))
    room = tab.bounding_box(css(".remark"))
    for line in tab.bounding_boxes(css(".remark p")) {
      is_within = room.y <= line.y and line.y + line.height <= room.y + room.height
      expect (entry.name, is_within) == (entry.name, true)
    }
  }
}

test "on a small phone that's held sideways, the tip doesn't cover the header's buttons" {
  tab = open_game()
  tab.resize(667, 331)
  expect not tab.bounding_box(css(".tip")).overlaps(tab.bounding_box(css("nav")))
}
