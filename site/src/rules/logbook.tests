import ./atlas { atlas }
import ./chart { true_mark }
import ./grid { cell_count }
import ./samples { at, surveyed }

test "a chart reads back as it was written" (moves: List<(Cell, Mark)>) {
  entry = atlas[6]
  var survey = Survey(entry.cave), logbook = Logbook {}
  for (cell, mark) in moves { survey.shade(cell, mark) }
  logbook.write(entry.name, survey)
  expect json.decode<Logbook>(json.encode(logbook)).survey_of(entry) == survey
  expect logbook.survey_of(atlas[7]) == Survey(atlas[7].cave)
}

test "a chart that doesn't fit its cave is left blank" {
  var logbook = Logbook {}
  logbook.charts["The Twins"] = each("", "#.", "é".repeat(9), "#".repeat(500))
  expect logbook.survey_of(atlas[0]) == Survey(atlas[0].cave)
}

test "a cave is begun by a mark, and stays charted once it has been solved" {
  var survey = Survey(atlas[0].cave), logbook = Logbook {}
  logbook.write("The Twins", survey)
  expect logbook.standing(atlas[0]) == :untouched
  survey.shade(0, :rock)
  logbook.write("The Twins", survey)
  expect logbook.standing(atlas[0]) == :begun
  for cell in 0..cell_count { survey.shade(cell, true_mark(survey.cave, cell)) }
  logbook.write("The Twins", survey)
  logbook.write("The Twins", Survey(survey.cave))
  expect logbook.standing(atlas[0]) == :charted
}

test "the next cave skips those that are charted, and there's none after the last" {
  var logbook = Logbook { charted: ["Limpet Hole", "The Bell Jar"] }
  expect logbook.next_after(0, atlas[..4]) == 2
  expect logbook.next_after(2, atlas[..4]) == 0
  logbook.charted.push("The Twins")
  expect logbook.next_after(2, atlas[..4]) is none
}

// Writing and reading share their symbols and their order, so a change to both would still read
// back, and would scramble every chart that's already in a browser.
test "a chart that was saved by an earlier version still means the same" {
  saved = `{"open_cave":"The Twins","charts":{"The Twins":"#?.?.???????????#?"},"charted":[]}`
  survey = surveyed(atlas[0].cave, ["#^?^.", "?.", "", "???#"])
  expect json.decode<Logbook>(saved).survey_of(atlas[0]) == survey
}

test "a trial reads back as it was written" (ink: List<(Cell, Mark)>, pencil: List<(Cell, Mark)>) {
  entry = atlas[23]
  var survey = Survey(entry.cave), logbook = Logbook {}
  for (cell, mark) in ink { survey.shade(cell, mark) }
  logbook.write(entry.name, survey)
  before = json.encode(logbook)
  survey.begin_trial()
  for (cell, mark) in pencil { survey.shade(cell, mark) }
  logbook.write(entry.name, survey)
  var reloaded = json.decode<Logbook>(json.encode(logbook)).survey_of(entry)
  expect reloaded == survey and logbook.survey_of(atlas[7]) == Survey(atlas[7].cave)
  reloaded.end_trial(:drop)
  logbook.write(entry.name, reloaded)
  expect json.encode(logbook) == before
}

// `trial` is JSON.
fn twins_saved_as(ink: Str, trial: Str) -> Logbook {
  var logbook = json.decode<Logbook>(`{"trials":{"The Twins":` + trial + `}}`)
  if not ink.is_empty() { logbook.charts["The Twins"] = ink }
  logbook
}

test "a trial that was saved by an earlier version still means the same" {
  (trial, guess) = each((`"?.???H??#?????????"`, Mark.hollow), (`"?.???R??#?????????"`, Mark.rock))
  var survey = surveyed(atlas[0].cave, ["#"])
  survey.begin_trial()
  survey.shade(at(2, 1), guess)
  survey.shade(at(2, 0), :hollow)
  survey.shade(at(0, 2), :rock)
  expect twins_saved_as("#?????????????????", trial).survey_of(atlas[0]) == survey
}

test "a trial whose guess was rubbed out comes back without one" {
  var survey = Survey(atlas[0].cave), logbook = Logbook {}
  survey.begin_trial()
  for column in 0..3 { survey.shade(at(column, 1), :rock) }
  survey.shade(at(0, 1), :unknown)
  logbook.write("The Twins", survey)
  expect survey.guess() is none and logbook.survey_of(atlas[0]) == survey
}

test "a trial that doesn't fit its cave or its ink is dropped, and the ink stays" {
  trial = each(
    `""`,
    `"H"`,
    `"H??????????????????"`,
    `"ééééééééé"`,
    `"H????????????????x"`,
    `"H????????????????R"`,
    `"H???#?????????????"`,
    `"H???.?????????????"`,
    `"????R?????????????"`,
    `"??H???..?...????.."`,  // This one would solve the cave.
    `7`,
    `null`,
    `{"guess":[]}`,
  )

  expect twins_saved_as("????.?????????????", trial).survey_of(atlas[0])
    == surveyed(atlas[0].cave, ["", "?."])
}

test "a cave that's solved in ink has no trial" {
  trial = each(`"??????????????????"`, `"H?????????????????"`)
  survey = twins_saved_as("??.?.?..?...????..", trial).survey_of(atlas[0])
  expect survey.trial is none and is_solved(survey.cave, survey.chart)
}

test "pencil makes a cave begun, but a trial that's empty or dropped doesn't" {
  expect twins_saved_as("", `"H?????????????????"`).standing(atlas[0]) == :begun
  expect twins_saved_as("", `"??????????????????"`).standing(atlas[0]) == :untouched
  expect twins_saved_as("", `"H?"`).standing(atlas[0]) == :untouched
}
