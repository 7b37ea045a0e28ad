import ./cave { Cave }
import ./drawing { read_cave }
import ./grid { Cell, cell_at }

pub fn at(column: Int, row: Int) -> Cell { cell_at(column, row) else panic("off the grid") }

// The two blowholes share a chamber until high tide. The pocket at the top right joins them at low
// tide alone.
pub fn twin_cave() -> Cave {
  drawing = [
    "^#^.#.",
    ".#.##.",
    "...@#*",
    "#.....",
    "###.##",
  ]

  read_cave(drawing, high: 2, middle: 3) else panic("the sample is malformed")
}
