import ./drawing { read_cave }
import ./grid { size_of }
import ./samples { charted, sample_cave }

fn summary(cave: Cave, chart: Chart, tide: Tide) -> List<(List<Int>, Int)> {
  chambers(cave, chart, tide).map(found => (found.blowholes, size_of(found.cells)))
}

test "a shared chamber shrinks and then splits as the sea rises" {
  cave = sample_cave()
  chart = charted(cave, ["^#^.#.", ".#.##.", "...@#*", "#....."])
  expect summary(cave, chart, :low) == [([0, 1], 16)]
  expect summary(cave, chart, :middle) == [([0, 1], 8)]
  expect summary(cave, chart, :high) == [([0], 2), ([1], 3)]
}

test "five blowholes are grouped by their air, even those that aren't neighbors" {
  open = "........."
  cave = read_cave(["^#^#^#^#^", open, open, open, open, "####.####"], high: 2, middle: 3)
    else panic("malformed")
  chart = charted(cave, [
    "^#^#^#^#^",
    ".#.#.#...",
    ".#...#.##",
    ".#####.##",
    ".......##",
  ])

  expect summary(cave, chart, :low) == [([0, 3, 4], 18), ([1, 2], 7)]
  expect summary(cave, chart, :middle) == [([0], 3), ([1, 2], 7), ([3, 4], 6)]
  expect summary(cave, chart, :high) == [([0], 2), ([1], 2), ([2], 2), ([3, 4], 5)]
}
