import test_tabs { BrowserTab, css, wait }
import ../player { cell, go_to, open_game, tide }

with test_tabs

// Points to a place that's so many pixels from where the pole meets the top of a row.
fn point_at_pole(tab: BrowserTab, row: Int, across: F64, down: F64) {
  pole = tab.bounding_box("Tide")
  y = tab.bounding_box(cell(0, row)).y + down
  tab.point_at(css("main"), pole.x + pole.width / 2.0 + across, y)
}

fn click_pole(tab: BrowserTab, row: Int, across: F64, down: F64) {
  point_at_pole(tab, row, across, down)
  tab.pointer_down()
  tab.pointer_up()
}

test "a press below the float's middle leaves the tide alone, and one on Low sets it" {
  tab = open_game()
  tab.resize(390, 800)
  go_to(tab, "Limpet Hole")
  tab.type("Tide", "1")
  wait(1s)
  click_pole(tab, 4, 0.0, 14.0)
  expect tide(tab) == "Middle"
  click_pole(tab, 5, 0.0, 0.0)
  expect tide(tab) == "Low"
}
