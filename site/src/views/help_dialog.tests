import test_tabs { css }
import ../player { open_game }

with test_tabs

test "the help's example gives the readings of the cave that it draws" {
  tab = open_game()
  tab.click("How to play")
  expect tab.texts(css("figcaption small")) == ["A: 10, B: 10", "A: 8, B: 8", "A: 2, B: 3"]
  tab.click("Close")
  expect tab.count(css("dialog")) == 0
}

test "the help explains trials and lists their keys" {
  tab = open_game()
  tab.click("How to play")
  tab.click(css("summary"))
  for button in ["What if?", "Ink in", "Drop", "Rule out"] {
    expect tab.has_text(css("dialog p", showing: "a trial in pencil"), button)
    expect tab.has_text(css("dialog dl"), button)
  }
}

test "the help explains Auto wall, and lists its key" {
  tab = open_game()
  tab.click("How to play")
  tab.click(css("summary"))
  expect tab.has_text(css("dialog p", showing: "Auto wall"), "become rock")
  expect tab.has_text(css("dialog dl"), "Auto wall")
}
