import random
import ./cave { Cave }
import ./chart { Chart, blank_chart }
import ./drawing { read_cave }
import ./grid { Cell, cell_at }
import ./model { Model, Sketch, cut_off }
import ./survey { Survey }

pub fn at(column: Int, row: Int) -> Cell { cell_at(column, row) else panic("off the grid") }

// This cave isn't in the atlas. Its two blowholes share a chamber until high tide, and the pocket
// at the top right joins them at low tide alone.
pub fn sample_cave() -> Cave {
  drawing = [
    "^#^.#.",
    ".#.##.",
    "...@#*",
    "#.....",
    "###.##",
  ]

  read_cave(drawing, high: 2, middle: 3) else panic("the sample is malformed")
}

// A blank chart, with `#` and `.` shaded in from the top left. Any other character is skipped.
pub fn charted(cave: Cave, drawing: [Str]) -> Chart {
  var chart = blank_chart(cave)
  for row, line in drawing {
    for column, symbol in line.bytes {
      if symbol == '#' { chart[at(column, row)] = :rock }
      if symbol == '.' { chart[at(column, row)] = :hollow }
    }
  }

  chart
}

// The same, as a player would have shaded it.
pub fn surveyed(cave: Cave, drawing: [Str]) -> Survey {
  var survey = Survey(cave)
  for cell, mark in charted(cave, drawing) { survey.shade(cell, mark) }
  survey
}

// A cave of any size that fits the grid, with up to five blowholes and a ragged top, and its model.
pub fn random_pair(edit rng: random.Rng, widest: Int = 16, deepest: Int = 10) -> (Cave, Model) {
  (width, foot) = (3 + rng.below(widest - 2), 3 + rng.below(deepest - 2))
  high = 1 + rng.below(foot - 2)
  middle = high + 1 + rng.below(foot - high - 1)
  var lines = List.filled(foot + 1, List<u8>()), blowholes = 0
  for _ in 0..width {
    top = rng.below(high)
    has_blowhole = blowholes < 5 and rng.chance(0.5)
    if has_blowhole { blowholes += 1 }
    for row in 0..=foot {
      symbol = "......*###@"[rng.below(11)]
      lines[row].push(
        if row < top { ' ' } else if row == top and has_blowhole { '^' } else { symbol }
      )
    }
  }

  // Whatever misses the sea is turned to rock.
  for (x, y) in cut_off(Model.of(lines, high, middle).truth, ".") { lines[y][x] = '#' }
  drawing = lines.map(line => line.utf8_lossy())
  cave = read_cave(drawing.map(line => line[..]), high, middle)
    else panic("refused: {drawing.join("/")}")
  (cave, Model.of(lines, high, middle))
}

// The chart, as the model takes it.
pub fn sketch_of(model: Model, chart: Chart) -> Sketch {
  List.filled_by(model.truth.size, y => {
    List.filled_by(model.truth[0].size, x => "?#."[Int(chart[16 * y + x])])
  })
}

// The model of a cave whose drawing wasn't kept.
pub fn model_of(cave: Cave) -> Model {
  plan = cave.plan
  drawing = List.filled_by(plan.waterlines.low + 1, y => {
    List.filled_by(plan.width, x => {
      "#.^"[Int(plan.hollows[16 * y + x]) + Int(plan.blowholes.has(16 * y + x))]
    })
  })

  Model.of(drawing, plan.waterlines.high, plan.waterlines.middle)
}
