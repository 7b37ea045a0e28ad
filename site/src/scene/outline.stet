// Turns a set of square cells into the rough, rounded outline of a cave. The scene's unit is one
// cell, and its origin is the grid's top left corner.

pub data Point { x: F64, y: F64 }

// A number from 0 to 1 that looks random, and is always the same for the same seeds.
pub fn noise(first: Int, second: Int) -> F64 {
  wave = (F64(first) * 127.1 + F64(second) * 311.7).sin() * 43758.5453
  wave - wave.floor()
}

// A cell's sides, clockwise, each with the step that leaves by it.
table Side | across: Int | down: Int {
  top      | 0           | -1
  right    | 1           | 0
  bottom   | 0           | 1
  left     | -1          | 0
}

fn Side.turned(self, quarters: Int) -> Side { Side.all[(Int(self) + quarters).floor_mod(4)] }

// One side of one cell, where the set ends.
data Wall { column: Int, row: Int, side: Side }

// The loops round a set of (column, row) squares. They run clockwise, or the other way round an
// island. Squares that meet only at a corner are kept apart, as they are by the rules. A
// square in `vents` has a throat in its roof.
pub fn outlines(squares: Set<(Int, Int)>, vents: [(Int, Int)] = []) -> List<List<Point>> {
  var loops = List<List<Point>>(), traced = Set<Wall>()
  for (column, row) in squares {
    for side in Side.all {
      if squares.has((column + side.across, row + side.down)) { continue }
      var wall = Wall { column, row, side }, points = List<Point>()
      while not traced.has(wall) {
        traced.add(wall)
        is_vent = wall.side == :top and vents.has((wall.column, wall.row))
        points.append(
          if is_vent { wall.throat() } else { [-1, 0, 1].map(step => wall.point(step)) }
        )
        wall = wall.next(squares)
      }

      if not points.is_empty() { loops.push(points) }
    }
  }

  loops
}

fn Wall.next(self, squares: Set<(Int, Int)>) -> Wall {
  heading = @side.turned(1)
  (column, row) = (@column + heading.across, @row + heading.down)
  if not squares.has((column, row)) { return Wall { ..self, side: heading } }
  round_corner = Wall {
    column: column + @side.across,
    row: row + @side.down,
    side: @side.turned(-1),
  }

  if squares.has((round_corner.column, round_corner.row)) { return round_corner }
  Wall { column, row, side: @side }
}

// A point just inside the wall. Steps -1, 0 and 1 are at its start, its middle and its end.
fn Wall.point(self, step: Int) -> Point {
  heading = @side.turned(1)
  outward = 0.46 - 0.09 * noise(@column * 4 + Int(@side), @row * 3 + step)
  along = F64(step) * 0.29
  Point {
    x: F64(@column) + 0.5 + F64(@side.across) * outward + F64(heading.across) * along,
    y: F64(@row) + 0.5 + F64(@side.down) * outward + F64(heading.down) * along,
  }
}

// Up one side of a chimney and down the other.
fn Wall.throat(self) -> List<Point> {
  (x, y) = (F64(@column) + 0.5, F64(@row))
  side = [(0.3, 0.08), (0.11, 0.03), (0.12, -0.26), (0.2, -0.44), (0.2, -0.6)]
  side.map(((across, down)) => Point { x: x - across, y: y + down })
    + side.reversed().map(((across, down)) => Point { x: x + across, y: y + down })
}
