import random
import ./chart { Mark, true_mark }
import ./grid { cell_count, members }
import ./model { cut_off }
import ./samples { random_pair, sketch_of, surveyed, sample_cave }

// A has just its 2 cells at high tide, and is still open below. B is walled in with 3.
fn sample() -> Report { report_on(surveyed(sample_cave(), ["^#^.#", ".#.#", "..#"])) }

test "a line has its own blowhole's counts at its own tide" {
  expect sample().line(0, :high).gauge == Gauge { reading: 2, settled: 2, possible: 2 }
  expect sample().line(0, :low).gauge == Gauge { reading: 16, settled: 4, possible: 15 }
  expect sample().line(1, :middle).gauge == Gauge { reading: 8, settled: 3, possible: 3 }
  expect sample().met_count() == 2
}

test "the flag that's explained is the leftmost at this tide, or else the first of all" {
  flags = Tide.all.map(tide => sample().first_flag(tide).map(line => (line.blowhole, line.tide)))
  expect flags == [some((0, :low)), some((0, :middle)), some((0, :middle))]
  expect report_on(Survey(sample_cave())).first_flag(:high) is none
}

test "a report agrees with the plain model, on caves of every size" (seed: u32) {
  var rng = random.new(seed)
  (cave, model) = random_pair(edit rng)
  var survey = Survey(cave)
  (shaded_share, scribbled_share) = ([0.3, 0.9, 1.0][rng.below(3)], [0.0, 0.03, 0.3][rng.below(3)])
  for cell in 0..cell_count {
    if rng.chance(shaded_share) { survey.shade(cell, true_mark(cave, cell)) }
    if rng.chance(scribbled_share) { survey.shade(cell, Mark.all[rng.below(3)]) }
  }

  (report, sketch) = (report_on(survey), sketch_of(model, survey.chart))
  var met = 0
  for blowhole in 0..model.blowholes.size {
    for tide in Tide.all {
      reading = model.reading(blowhole, tide.name)
      settled = model.air(sketch, blowhole, tide.name).size
      possible = model.air(sketch, blowhole, tide.name, symbols: ".?").size
      found = report.line(blowhole, tide).gauge
      expect found == Gauge { reading, settled, possible }
      expect found.is_flagged() == (settled > reading or possible < reading)
      if settled == reading { met += 1 }
    }
  }

  expect report.lines.size == 3 * model.blowholes.size and report.met_count() == met
  expect members(report.cut_off) == cut_off(sketch, ".?").map(((x, y)) => 16 * y + x).sorted()
  expect report.is_solved == (met == report.lines.size and cut_off(sketch, ".").is_empty())
}
