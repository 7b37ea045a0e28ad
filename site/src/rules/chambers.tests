import ./grid { size_of }
import ./samples { charted, twin_cave }

fn summary(tide: Tide) -> List<(List<Int>, Int)> {
  cave = twin_cave()
  chart = charted(cave, ["^#^.#.", ".#.##.", "...@#*", "#....."])
  chambers(cave, chart, tide).map(found => (found.blowholes, size_of(found.cells)))
}

test "a shared chamber shrinks and then splits as the sea rises" {
  expect summary(:low) == [([0, 1], 16)]
  expect summary(:middle) == [([0, 1], 8)]
  expect summary(:high) == [([0], 2), ([1], 3)]
}
