import ./atlas { atlas }
import ./chart { true_mark }
import ./grid { cell_count }
import ./samples { surveyed }

test "a chart reads back as it was written" (moves: List<(Cell, Mark)>) {
  entry = atlas[6]
  var survey = Survey(entry.cave), logbook = Logbook {}
  for (cell, mark) in moves { survey.shade(cell, mark) }
  logbook.write(entry.name, survey)
  expect json.decode<Logbook>(json.encode(logbook)).survey_of(entry) == survey
  expect logbook.survey_of(atlas[7]) == Survey(atlas[7].cave)
}

test "a chart that doesn't fit its cave is left blank" {
  var logbook = Logbook {}
  logbook.charts["The Twins"] = each("", "#.", "é".repeat(9), "#".repeat(500))
  expect logbook.survey_of(atlas[0]) == Survey(atlas[0].cave)
}

test "a cave is begun by a mark, and stays charted once it has been solved" {
  var survey = Survey(atlas[0].cave), logbook = Logbook {}
  logbook.write("The Twins", survey)
  expect logbook.standing("The Twins") == :untouched
  survey.shade(0, :rock)
  logbook.write("The Twins", survey)
  expect logbook.standing("The Twins") == :begun
  for cell in 0..cell_count { survey.shade(cell, true_mark(survey.cave, cell)) }
  logbook.write("The Twins", survey)
  logbook.write("The Twins", Survey(survey.cave))
  expect logbook.standing("The Twins") == :charted
}

test "the next cave skips those that are charted, and there's none after the last" {
  var logbook = Logbook { charted: ["Limpet Hole", "The Bell Jar"] }
  expect logbook.next_after(0, atlas[..4]) == 2
  expect logbook.next_after(2, atlas[..4]) == 0
  logbook.charted.push("The Twins")
  expect logbook.next_after(2, atlas[..4]) is none
}

// Writing and reading share their symbols and their order, so a change to both would still read
// back, and would scramble every chart that's already in a browser.
test "a chart that was saved by an earlier version still means the same" {
  saved = `{"open_cave":"The Twins","charts":{"The Twins":"#?.?.???????????#?"},"charted":[]}`
  survey = surveyed(atlas[0].cave, ["#^?^.", "?.", "", "???#"])
  expect json.decode<Logbook>(saved).survey_of(atlas[0]) == survey
}
