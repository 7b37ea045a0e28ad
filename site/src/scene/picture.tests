import ../rules/report { report_on }
import ../rules/samples { sample_cave }
import ../rules/survey { Survey }

test "the water counts as a tide's once it has all but reached that line" {
  survey = Survey(sample_cave())
  picture = Picture {
    cave: survey.cave,
    chart: survey.chart,
    pencil: [false; cell_count],
    guess: none,
    tide: :high,
    chambers: [],
    report: report_on(survey),
    aid: none,
    is_won: false,
  }

  expect [4.0, 3.5, 3.05, 2.5, 2.05, 2.0].map(level => picture.tide_at(level))
    == [:low, :low, :middle, :middle, :high, :high]
}
