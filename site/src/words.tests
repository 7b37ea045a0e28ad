import random
import ./rules/atlas { atlas }
import ./rules/budget { Need }
import ./rules/chart { Chart, Gauge, Mark, blank_chart }
import ./rules/deduce { Shading, direct_deductions, next_deduction }
import ./rules/model { Model, Sketch, cut_off, digs }
import ./rules/samples { model_of, random_pair, sample_cave, sketch_of }

fn explained(mark: Mark, clash: Clash, small_marks: List<Shading> = []) -> Text {
  reasoning(Deduction { shading: Shading { cell: 0, mark }, small_marks, clash }, sample_cave())
}

test "a broken reading is explained by the count that breaks it" {
  over = Line { blowhole: 0, tide: :high, gauge: Gauge { reading: 2, settled: 3, possible: 9 } }
  short = Line { blowhole: 1, tide: :low, gauge: Gauge { reading: 16, settled: 3, possible: 9 } }
  expect explained(:rock, :flagged(over))
    == "It's rock. If it were hollow, A would have 3 cells of air at high tide, but it reads 2."
  expect explained(:hollow, :flagged(short))
    == "It's hollow. If it were rock, B would have room for only 9 at low tide, but it reads 16."
}

test "a chamber that can't get down to the water is explained by what it needs" {
  high = Budget { blowhole: 0, tide: :high, reading: 2, need: Need { above: 0, below: 3 } }
  low = Budget { blowhole: 1, tide: :low, reading: 9, need: Need { above: 8, below: 2 } }
  expect consequence(:too_deep(high), sample_cave())
    == "A would need 3 cells to reach the water at high tide, but it reads 2"
  expect consequence(:too_deep(low), sample_cave())
    == "B would need 8 above the middle line and 2 below it to reach the water at low tide, but it reads 9"
}

test "a supposition mentions what it forces" {
  expect explained(:hollow, :cut_off, small_marks: [Shading { cell: 1, mark: :rock }])
    == "It's hollow. If it were rock, that would force the small mark, and then a hollow would be cut off from the sea."
}

// The claims stop at the reason that's handed to `reasoning`, so these go by the sentence itself.
test "a player who checks a hint by counting finds just what it says" (seed: u32) {
  set_time_limit(120s)
  var rng = random.new(seed)
  (cave, model) = random_pair(edit rng, widest: 8, deepest: 6)
  check_reasons(cave, model)
}

// A random cave is too roomy to run short of air on the way to the water, as these do.
test "counting bears out the reasons in every cave of the atlas" {
  set_time_limit(180s)
  cave = atlas[each(0..atlas.size)].cave
  check_reasons(cave, model_of(cave))
}

// Works the cave out, and checks every reason that could be given on the way.
fn check_reasons(cave: Cave, model: Model) {
  var chart = blank_chart(cave)
  loop {
    var deductions = direct_deductions(cave, chart)
    if deductions.is_empty() { deductions.push(next_deduction(cave, chart) else return) }
    for found in deductions { check_reason(cave, model, chart, found) }
    for found in deductions { chart[found.shading.cell] = found.shading.mark }
  }
}

fn check_reason(cave: Cave, model: Model, chart: Chart, found: Deduction) {
  sentence = reasoning(found, cave)
  (x, y) = (found.shading.cell % 16, found.shading.cell / 16)
  is_rock = model.truth[y][x] == '#'
  expect sentence.starts_with(
    if is_rock { "It's rock. If it were hollow, " } else { "It's hollow. If it were rock, " }
  )

  expect sentence.contains("the small mark") == (found.small_marks.size > 0)
  expect sentence.contains("the small marks") == (found.small_marks.size > 1)

  // A nudge sends the player to the tide that the reason is about.
  if found.small_marks.is_empty() {
    nudged = nudge(:deduction(found))
    for tide in ["low tide", "middle tide", "high tide"] {
      expect nudged.contains(tide) == sentence.contains(tide)
    }
  }

  var sketch = sketch_of(model, chart)
  sketch[y][x] = if is_rock { '.' } else { '#' }
  for small_mark in found.small_marks {
    sketch[small_mark.cell / 16][small_mark.cell % 16] = "?#."[Int(small_mark.mark)]
  }

  check_by_counting(sentence, model, sketch)
}

fn check_by_counting(sentence: Str, model: Model, sketch: Sketch) {
  if sentence.ends_with("a hollow would be cut off from the sea.") {
    expect not cut_off(sketch, ".?").is_empty()
    return
  }

  words = sentence.replace(".", "").replace(",", "").words().list()
  numbers = words.filter_map(word => word.to_int())
  named = words.filter_map(word => ["A", "B", "C", "D", "E"].find(word))
  tide = words[(words.find("tide") else panic("there's no tide")) - 1]
  (air, reading) = (model.air(sketch, named[0], tide), model.reading(named[0], tide))
  if sentence.contains("would share their air") {
    expect air.has(model.blowholes[named[1]])
    expect numbers == [reading, model.reading(named[1], tide)] and numbers[0] != numbers[1]
  } else if sentence.contains("cells of air") {
    expect numbers == [air.size, reading] and air.size > reading
  } else if sentence.contains("room for only") {
    room = model.air(sketch, named[0], tide, symbols: ".?").size
    expect numbers == [room, reading] and room < reading
  } else if tide == "high" {
    need = air.size + (digs(sketch, air, 0, model.water(tide)) else 0)
    expect numbers == [need, reading] and need > reading
  } else {
    next = if tide == "low" { "middle" } else { "high" }
    line = model.water(next)
    var promised = List<Int>()
    for other, place in model.blowholes {
      higher_reading = model.reading(other, next)
      if air.has(place) and not promised.has(higher_reading) { promised.push(higher_reading) }
    }

    dry = air.count(((_, y)) => y < line)
    above = max(dry, promised.sum())
    below = air.size - dry + (digs(sketch, air, line, model.water(tide)) else 0)
    expect sentence.contains("above the {next} line")
    expect numbers == [above, below, reading] and above + below > reading
  }
}
