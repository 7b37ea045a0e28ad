import test_tabs { css, wait }
import ../player { cell, cell_box, choose_tide, color_in, flags, open_game, point_in, remark, tide }

with test_tabs

test "each sign gives its readings from high tide down to low" {
  tab = open_game()
  expect tab.texts(css(".sign b")) == ["A", "B"]
  expect tab.texts(css(".reading")) == ["2", "9", "11", "4", "9", "11"]
  expect tab.texts(css(".reading.current")) == ["11", "11"]
  choose_tide(tab, :high)
  expect tab.texts(css(".reading.current")) == ["2", "4"]
  expect flags(tab) == 0 and remark(tab) == "0 of 6 readings met."
}

test "a reading is ticked when it's met, and flagged by one cell more" {
  tab = open_game()
  tab.click(cell(2, 2))
  expect tab.is_visible("A at high tide: 2, met") and remark(tab) == "1 of 6 readings met."
  tab.click(cell(2, 1))
  expect tab.is_visible("A at high tide: 2, too much air") and flags(tab) == 1
  expect remark(tab) == "A reads 2 at high tide, but 3 cells of air already reach it."
  tab.click("Undo")
  expect flags(tab) == 0
}

test "a reading is flagged when rock leaves it too little room, and not before" {
  tab = open_game()
  for (row, column) in [(1, 3), (2, 3), (1, 5)] {
    expect flags(tab) == 0
    tab.right_click(cell(row, column))
  }

  expect tab.is_visible("B at high tide: 4, too little room") and flags(tab) == 1
  expect remark(tab) == "B reads 4 at high tide, but the rock leaves room for only 3."
}

test "of several flags, the one at the present tide is explained" {
  tab = open_game()
  for (row, column) in [(1, 1), (1, 3), (2, 2)] { tab.right_click(cell(row, column)) }
  expect remark(tab) == "A reads 11 at low tide, but the rock leaves room for only 1."
  choose_tide(tab, :middle)
  expect remark(tab) == "A reads 9 at middle tide, but the rock leaves room for only 1."
}

test "hollows that are cut off from the sea are pointed out, but no reading is flagged" {
  tab = open_game()
  tab.right_click(cell(4, 5))
  expect remark(tab) == "Rock has cut the hollows marked ! off from the sea." and flags(tab) == 0
  wait(1s)
  badge = color_in(tab, cell_box(tab, 1, 2), across: 0.69, down: 0.8)
  expect badge.r > 200 and badge.g < 90
}

test "pressing a reading goes to its tide and counts its air, until the next move" {
  tab = open_game()
  tab.click(cell(2, 4))
  tab.right_click(cell(1, 1))
  tab.click("B at middle tide: 9")
  expect tide(tab) == "Middle"
  expect remark(tab) == "B reads 9 at middle tide. Your chart has 2 settled, out of 14 possible."
  tab.click(cell(3, 4))
  expect remark(tab) == "0 of 6 readings met."
}

test "a pressed reading puts a bubble in just the cells that its air could reach" {
  tab = open_game()
  tab.drag(cell(1, 3), cell(2, 3))
  tab.click("Rock")
  tab.drag(cell(1, 3), cell(2, 3))
  tab.click("A at high tide: 2")
  wait(2s)
  has_bubble = [(2, 1), (2, 2), (2, 4), (3, 1)].map(((row, column)) => {
    color = color_in(tab, cell_box(tab, row, column))
    color.r > 240 and color.b < 110
  })

  expect has_bubble == [true, true, false, false]
  tab.click("A at high tide: 2")
  expect remark(tab) == "0 of 6 readings met."
}

test "each sign stands over its own blowhole" {
  tab = open_game()
  for (name, column) in [("Blowhole A", 2), ("Blowhole B", 4)] {
    (sign, blowhole) = (tab.bounding_box(css("[aria-label='{name}']")), cell_box(tab, 1, column))
    expect (point_in(sign).x - point_in(blowhole).x).abs() < 1.0
  }
}
