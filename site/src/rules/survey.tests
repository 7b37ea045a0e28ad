import ./samples { at, twin_cave }

fn row_marks(survey: Survey, row: Int) -> Text {
  List
    .filled_by(6, column => match survey.chart[at(column, row)] {
      :unknown => "?"
      :rock => "#"
      :hollow => "."
    })
    .join("")
}

fn sweep(edit survey: Survey, brush: Mark, row: F64, from: F64, to: F64) {
  var stroke = survey.begin_stroke(brush, from, row)
  survey.extend_stroke(edit stroke, to, row)
}

test "a quick stroke shades every cell on its way, but for the clues" {
  var survey = Survey(twin_cave())
  sweep(edit survey, :hollow, 2.5, 1.5, 5.5)
  expect row_marks(survey, 2) == "?..#.."
}

test "a stroke over paper leaves earlier marks alone" {
  var survey = Survey(twin_cave())
  survey.shade(at(2, 3), :rock)
  sweep(edit survey, :hollow, 3.5, 0.5, 4.5)
  expect row_marks(survey, 3) == "..#..?"
}

test "a stroke that begins on the brush's mark rubs out just that mark" {
  var survey = Survey(twin_cave())
  sweep(edit survey, :hollow, 3.5, 0.5, 5.5)
  survey.shade(at(2, 3), :rock)
  sweep(edit survey, :hollow, 3.5, 1.5, 4.5)
  expect row_marks(survey, 3) == ".?#??."
}

test "a stroke can begin on a blowhole, and run off the edge" {
  var survey = Survey(twin_cave())
  sweep(edit survey, :hollow, 0.5, 2.5, -40.0)
  expect row_marks(survey, 0) == "...???"
}
