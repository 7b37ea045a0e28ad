import json
import test_tabs { css, wait }
import ../player { cell, open_game, remark, row_marks }
import ../rules/deduce { direct_deductions }
import ../rules/logbook { Logbook }
import ../rules/survey { Survey }

with test_tabs

test "a hint points to a cell, then explains it, and then shades it" {
  tab = open_game()
  tab.click("Hint")
  expect remark(tab) == "The ringed cell can be worked out from the high tide readings."
  expect tab.attribute("Tide", "aria-valuetext") == "High"
  wait(1s)
  box = tab.bounding_box(cell(2, 0))
  ring = tab.color_at(css("#scene"), box.x + box.width * 0.03, box.y + box.height / 2.0)
  expect ring.r > 240 and ring.b < 70

  tab.click("Explain")
  expect remark(tab)
    == "It's rock. If it were hollow, A and B would share their air at high tide, but they read 2 and 4."
  expect row_marks(tab, 0) == "?^?^?"
  tab.click("Shade it")
  expect row_marks(tab, 0) == "?^#^?" and tab.is_visible("Hint")
  tab.click("Undo")
  expect row_marks(tab, 0) == "?^?^?"
}

test "a hint finds a mistake that no flag has caught" {
  tab = open_game()
  tab.click(cell(0, 3))
  tab.click("Hint")
  expect remark(tab) == "The ringed cell is shaded wrongly."
  tab.click("Clear it")
  expect row_marks(tab, 3) == "?????"
}

test "a move puts a hint away, so that it's never out of date" {
  tab = open_game()
  tab.click("Hint")
  tab.click("Explain")
  tab.click(cell(1, 1))
  expect remark(tab) == "1 of 6 readings met." and tab.is_visible("Hint")
}

// The hardest cave, shaded as far as counting alone can take it.
fn stuck_survey() -> Survey {
  var survey = Survey(atlas[23].cave)
  loop {
    found = direct_deductions(survey.cave, survey.chart)
    if found.is_empty() { return survey }
    for deduction in found { survey.shade(deduction.shading.cell, deduction.shading.mark) }
  }
}

test "where counting isn't enough, a hint follows a wrong guess to its end" {
  set_time_limit(120s)
  var logbook = Logbook { open_cave: "The Leviathan" }
  logbook.write("The Leviathan", stuck_survey())
  tab = open_game()
  tab.store(:local, "sea-cave", json.encode(logbook))
  tab.reload()
  tab.click("Hint")
  expect remark(tab).starts_with("Try the ringed cell each way")
  tab.click("Explain")
  expect remark(tab).contains("that would force the small mark")
}
