import test_tabs { css }
import ../player {
  brush, cave_button, cell, count_labels, first_visit, go_to, is_charted, open_game, remark,
  row_marks, solve, tide, title,
}
import ../rules/atlas { atlas }

with test_tabs

test "a cave is listed as uncharted until it has a mark, even if it has been opened" {
  tab = open_game()
  go_to(tab, "Limpet Hole")
  tab.click("Caves")
  for entry in atlas {
    expect tab.name_of(cave_button(entry.name)) == "{entry.name}: Uncharted"
  }
}

test "each cave keeps its own chart, and Undo doesn't reach into another's" {
  tab = open_game()
  tab.click(cell(2, 2))
  go_to(tab, "Gull Rock", listed_as: "Uncharted")
  expect title(tab) == "7. Gull Rock" and tide(tab) == "High" and tab.is_disabled("Undo")
  expect tab.texts(css(".reading")) == ["6", "8", "19", "4", "7", "19", "3", "8", "11"]
  expect row_marks(tab, 1) == "?^?^  ^?" and row_marks(tab, 2) == "????????"
  go_to(tab, "The Twins", listed_as: "Begun")
  expect row_marks(tab, 2) == "?.???"
}

test "choosing the cave that's open keeps Undo and the tide" {
  tab = open_game()
  tab.click(cell(2, 2))
  go_to(tab, "The Twins", listed_as: "Begun")
  expect tab.is_enabled("Undo") and tide(tab) == "Low"
}

test "choosing the cave that's open puts a hint away, and only another cave resets the brush" {
  tab = first_visit()
  for key in ["b", "h"] { tab.press(key) }
  expect count_labels(tab, "ringed") == 1
  go_to(tab, "The Twins")
  expect brush(tab) == "Rock" and count_labels(tab, "ringed") == 0 and tab.is_visible("Hint")
  go_to(tab, "Limpet Hole")
  expect brush(tab) == "Hollow"
}

test "solving a cave charts it, and leads on to the next" {
  tab = open_game()
  solve(tab)
  tab.click("Next cave")
  expect title(tab) == "2. Limpet Hole" and remark(tab) == "0 of 6 readings met."
  tab.click("Caves")
  expect tab.is_visible("1 of 24 charted") and tab.count(css(".cave")) == 24
  tab.click("The Twins: Charted")
  expect is_charted(tab)
}

test "after the last cave, there's the whole coast to look back on" {
  tab = open_game()
  names = atlas[1..].map(entry => "\"{entry.name}\"").join(",")
  tab.store(:local, "sea-cave", "\{\"charted\":[{names}]}")
  solve(tab)
  tab.click("See the whole coast")
  expect tab.is_visible("24 of 24 charted")
}
