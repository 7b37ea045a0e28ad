import ./drawing { read_cave }
import ./samples { at, charted, sample_cave }

fn first_gauge(drawing: [Str], tide: Tide) -> Gauge {
  cave = sample_cave()
  gauge(cave, charted(cave, drawing), cave.blowholes[0], tide)
}

test "a blank chart counts the blowhole as settled, and all that isn't flooded as possible" {
  expect first_gauge([], :high) == Gauge { reading: 2, settled: 1, possible: 12 }
  expect first_gauge([], :low) == Gauge { reading: 16, settled: 1, possible: 23 }
  expect first_gauge([], :low).verdict() == :undecided
}

test "a reading is met by its own number of cells, and flagged by one more" {
  expect first_gauge(["^", "."], :high).verdict() == :met
  expect first_gauge(["^", ".."], :high).verdict() == :too_much
}

test "flooded hollows don't count, and don't join what's above them" {
  expect first_gauge(["^?^", ".?.", "..."], :high).settled == 2
  expect first_gauge(["^?^", ".?.", "..."], :middle).settled == 7
}

test "a reading is flagged once rock leaves it too little room" {
  expect first_gauge(["^#", "?#"], :high).verdict() == :undecided
  expect first_gauge(["^#", "#?"], :high).verdict() == :too_little
}

test "a hollow is cut off only when rock walls it off from the sea" {
  cave = sample_cave()
  expect not cut_off_hollows(cave, charted(cave, ["^#", "?#"])).has(true)
  expect cut_off_hollows(cave, charted(cave, ["^#", "#?"])) == cells_where(cell => cell == at(0, 0))
}

test "the right hollows solve a cave, whether or not the rock is shaded" {
  cave = sample_cave()
  expect is_solved(cave, charted(cave, ["^#^.#.", ".#.##.", "...@#*", "#....."]))
  expect is_solved(cave, charted(cave, ["^?^.?.", ".?.??.", "...@?*", "?....."]))
  expect not is_solved(cave, charted(cave, ["^?^.??", ".?.??.", "...@?*", "?....."]))
}

test "meeting every reading isn't enough if the cave doesn't reach the sea" {
  cave = read_cave(["#^#", "#.#", "#..", "##."], high: 1, middle: 2) else panic("malformed")
  chart = charted(cave, ["#^#", "#.#", "..#"])
  expect meets_readings(cave, chart) and not is_solved(cave, chart)
}
