// The caves that come with the page, in the order that they're offered.
import ./cave { Cave }
import ./drawing { read_cave }

pub data Entry { key name: Text, cave: Cave }

fn entry(name: Str, high: Int, middle: Int, drawing: [Str]) -> Entry {
  Entry { name, cave: read_cave(drawing, high, middle) else panic("{name} is drawn wrongly") }
}

pub const atlas: List<Entry> = [
  entry("The Twins", 2, 3, [
    "#^#^.",
    "#.#..",
    "#...#",
    "###..",
    "####.",
  ]),
  entry("Gull Rock", 3, 5, [
    ".^#^  ^#",
    "..#..#.#",
    "@..#.#.#",
    "#.#..#..",
    "#.#.#...",
    "#...#.##",
    "##.#..##",
    "##.#.###",
  ]),
]
