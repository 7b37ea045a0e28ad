import ../rules/atlas { atlas }
import ../rules/chambers { chambers }
import ../rules/chart { true_mark }
import ../rules/grid { cell_count, size_of }
import ../rules/samples { sample_cave }
import ../rules/survey { Survey }

test "four times the air sounds an octave lower" {
  expect [1, 4, 16].map(air => pitch(air).round()) == [880.0, 440.0, 220.0]
}

test "more air never sounds higher" {
  for air in 1..60 { expect pitch(air + 1) <= pitch(air) }
}

test "a shared chamber has one note, and has two once the sea parts it" {
  expect chord(sample_cave(), :low).size == 1 and chord(sample_cave(), :high).size == 2
}

// The notes come from the readings, and the colors from the chart.
test "every solved cave sounds the notes of the chambers that it shows, and no others" {
  var survey = Survey(atlas[each(0..atlas.size)].cave)
  for cell in 0..cell_count { survey.shade(cell, true_mark(survey.cave, cell)) }
  for tide in Tide.all {
    shown = chambers(survey.cave, survey.chart, tide).map(found => pitch(size_of(found.cells)))
    heard = chord(survey.cave, tide)
    expect shown.all(note => heard.count(other => other == note) == 1)
    expect heard.all(note => shown.has(note))
  }
}
