import random
import ./atlas { atlas }
import ./budget { Need }
import ./chart { Gauge, is_solved }
import ./clash { Budget, Clash }
import ./grid { cell_count }
import ./report { Line }

// A player doesn't shade in the order that hints do, and makes mistakes on the way.
test "hints lead to the answer from any chart" {
  set_time_limit(180s)
  cave_index = each(0..atlas.size)
  var survey = Survey(atlas[cave_index].cave), rng = random.new(cave_index)
  for cell in 0..cell_count {
    if rng.chance(0.4) { survey.shade(cell, true_mark(survey.cave, cell)) }
    if rng.chance(0.05) {
      survey.shade(cell, if rng.chance(0.5) { :rock } else { :hollow })
    }
  }

  while not is_solved(survey.cave, survey.chart) {
    advice = (find_hint(survey) else panic("there's no hint")).advice()
    expect survey.chart[advice.cell] != advice.mark
    survey.shade(advice.cell, advice.mark)
  }
}

test "a hint is shown at the tide that its reason is about" {
  line = Line { blowhole: 0, tide: :middle, gauge: Gauge { reading: 2, settled: 3, possible: 3 } }
  budget = Budget { blowhole: 0, tide: :middle, reading: 2, need: Need { above: 1, below: 2 } }
  clash: Clash = each(:flagged(line), :joined(0, 1, :middle), :too_deep(budget))
  expect Hint.deduction(Deduction { shading: Shading { cell: 0, mark: :rock }, clash }).tide()
    == :middle
}
