import random
import ./atlas { atlas }
import ./cave { Cave }
import ./chart { Mark, blank_chart, true_mark }
import ./grid { members }
import ./model { Model, Sketch, places }
import ./samples { at, charted, model_of, random_pair, sketch_of, sample_cave }

fn wall_in(cave: Cave, before: Chart, after: Chart) -> List<Cell> {
  members(wall_for(cave.blowholes, cave.plan.waterlines, before, after))
}

fn sample_wall(before: [Str], after: [Str]) -> List<Cell> {
  cave = sample_cave()
  wall_in(cave, charted(cave, before), charted(cave, after))
}

test "a wall goes round a reading that's newly met, but not under its water or at a corner" {
  expect sample_wall([], ["", "."]) == [at(1, 0), at(1, 1)]
  expect sample_wall(["", "#"], ["", ".#"]) == [at(1, 0)]
}

test "there's no wall for a reading that was met already, or that's met by taking air away" {
  expect sample_wall(["", "."], ["", ".", "", "."]).is_empty()
  expect sample_wall(["", ".."], ["", each(".?", ".#")]).is_empty()
}

// README.md's rules for Auto wall, written plainly on lines of text.
fn plain_wall(model: Model, before: Sketch, after: Sketch) -> List<Cell> {
  var wall = Set<Cell>()
  if places(after, '.').all(((x, y)) => before[y][x] == '.') { return [] }
  for blowhole in 0..model.blowholes.size {
    for tide, water in model.waters {
      (air, reading) = (model.air(after, blowhole, tide), model.reading(blowhole, tide))
      if air.size != reading or model.air(before, blowhole, tide).size == reading { continue }
      for (x, y) in places(after, '?') {
        if y < water and air.any(((a, b)) => (a - x).abs() + (b - y).abs() == 1) {
          wall.add(at(x, y))
        }
      }
    }
  }

  var cells = List<Cell>()
  for cell in wall { cells.push(cell) }
  cells.sorted()
}

// Digs the cave out a few cells a move, with a slip now and then. Returns how many moves were
// walled.
fn dig_out(cave: Cave, model: Model, edit rng: random.Rng, slips: F64) -> Int {
  var chart = blank_chart(cave), walled = 0
  free = cave.free_cells()
  var hollows = free.filter(cell => cave.plan.hollows[cell])
  rng.shuffle(edit hollows)
  for move in hollows.chunks(1 + rng.below(3)) {
    before = chart
    for cell in move { chart[cell] = :hollow }
    if rng.chance(slips) { chart[free[rng.below(free.size)]] = Mark.all[rng.below(3)] }
    wall = wall_in(cave, before, chart)
    expect wall == plain_wall(model, sketch_of(model, before), sketch_of(model, chart))
    expect slips > 0.0 or wall.all(cell => true_mark(cave, cell) == :rock)
    for cell in wall { chart[cell] = :rock }
    if not wall.is_empty() { walled += 1 }
  }

  walled
}

test "in each cave of the atlas, the walls are the plain model's, and are really rock" {
  set_time_limit(120s)
  cave_index = each(0..atlas.size)
  var rng = random.new(cave_index)
  expect dig_out(atlas[cave_index].cave, model_of(atlas[cave_index].cave), edit rng, 0.0) > 0
}

test "the walls are the plain model's in any cave, even on a chart with mistakes" (seed: u16) {
  set_time_limit(120s)
  var rng = random.new(Int(seed))
  (cave, model) = random_pair(edit rng, widest: 8, deepest: 6)
  _ = dig_out(cave, model, edit rng, 0.3)
}
