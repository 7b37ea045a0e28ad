import ./cave { Cave }
import ./chart { Chart, blank_chart }
import ./drawing { read_cave }
import ./grid { Cell, cell_at }
import ./survey { Survey }

pub fn at(column: Int, row: Int) -> Cell { cell_at(column, row) else panic("off the grid") }

// The two blowholes share a chamber until high tide. The pocket at the top right joins them at low
// tide alone.
pub fn twin_cave() -> Cave {
  drawing = [
    "^#^.#.",
    ".#.##.",
    "...@#*",
    "#.....",
    "###.##",
  ]

  read_cave(drawing, high: 2, middle: 3) else panic("the sample is malformed")
}

// A blank chart, with `#` and `.` shaded in from the top left. Any other character is skipped.
pub fn charted(cave: Cave, drawing: [Str]) -> Chart {
  var chart = blank_chart(cave)
  for row, line in drawing {
    for column, symbol in line.bytes {
      if symbol == '#' { chart[at(column, row)] = :rock }
      if symbol == '.' { chart[at(column, row)] = :hollow }
    }
  }

  chart
}

// The same, as a player would have shaded it.
pub fn surveyed(cave: Cave, drawing: [Str]) -> Survey {
  var survey = Survey(cave)
  for cell, mark in charted(cave, drawing) { survey.shade(cell, mark) }
  survey
}
