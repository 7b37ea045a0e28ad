// The caves that come with the page, in the order that they're offered. drawing.stet explains the
// symbols. Charts are saved by a cave's name, so a cave that's redrawn needs a new one.
import ./cave { Cave }
import ./drawing { read_cave }

pub table Coast | title: Str       | blurb: Str {
  shallows      | "The Shallows"   | "Small caves, to learn the ropes"
  seal_point    | "Seal Point"     | "Chambers that part as the sea rises"
  headlands     | "The Headlands"  | "Long passages, and few clues"
  far_cliffs    | "The Far Cliffs" | "You'll need to ask “what if?”"
}

pub data Entry { key name: Text, coast: Coast, tip: Text, cave: Cave }

// `waterlines` has the first flooded row at high tide, and then at middle tide.
fn entry(name: Str, coast: Coast, waterlines: (Int, Int), drawing: [Str], tip: Str = "") -> Entry {
  (high, middle) = waterlines
  cave = read_cave(drawing, high, middle) else panic("{name} is drawn wrongly")
  Entry { name, coast, tip, cave }
}

pub const atlas: List<Entry> = [
  entry(
    "The Twins",
    :shallows,
    (2, 3),
    [
      "#^#^.",
      "#.#..",
      "#...#",
      "###..",
      "####.",
    ],
    tip: "Chart the hidden cave. Each number counts the air cells that join a blowhole at one tide, itself included. A reads 2 at high tide, so the cell below it must be hollow.",
  ),
  entry(
    "Limpet Hole",
    :shallows,
    (2, 4),
    [
      "#^##^#",
      "#.##.#",
      "..#...",
      ".#..@.",
      "...###",
      "#.####",
    ],
    tip: "A fossil is rock that you can be sure of. Every hollow has to reach the sea, so each chamber has to get down to the water.",
  ),
  entry(
    "Three Whistles",
    :shallows,
    (2, 4),
    [
      " .^#^#",
      "^#.#.#",
      "...#..",
      "..#...",
      "#...##",
      "##@.##",
      "###.##",
    ],
    tip: "Blowholes that share a chamber give the same reading. Where two readings differ, rock keeps them apart at that tide.",
  ),
  entry(
    "The Bell Jar",
    :shallows,
    (2, 4),
    [
      "#^#..#^",
      "#.#..#.",
      "..#.#..",
      "..#.#.@",
      "@.....@",
      "#@...@#",
      "###.###",
    ],
    tip: "Air can hide in a pocket whose only way out is under water. No blowhole counts it until the sea falls.",
  ),
  entry(
    "Otter's Stair",
    :shallows,
    (3, 5),
    [
      " #^#.. ",
      "^#.#.#^",
      ".#.#.#.",
      "...#...",
      "..#..@.",
      "#...###",
      "##@.###",
      "###.###",
    ],
    tip: "Subtract one reading from the next to see how much air a falling tide adds. That includes any dry chamber that joins up.",
  ),
  entry(
    "Smuggler's Attic",
    :shallows,
    (3, 5),
    [
      "..#^#  ",
      "..#.#^#",
      "..#.#.#",
      ".#..#.#",
      ".#.#..#",
      ".....@#",
      "@...@##",
      "##.####",
    ],
    tip: "Press a number on a sign to see where that blowhole's air could still go.",
  ),
  entry("Gull Rock", :seal_point, (3, 5), [
    ".^#^  ^#",
    "..#..#.#",
    "@..#.#.#",
    "#.#..#..",
    "#.#.#...",
    "#...#.##",
    "##.#..##",
    "##.#.###",
  ]),
  entry("The Kettle", :seal_point, (3, 5), [
    "  #^#^#.",
    "#^#.#.#.",
    "#.#.#.#.",
    "#.#...#.",
    "#..#..#.",
    "#@......",
    "##@....@",
    "#####.##",
  ]),
  entry("Selkie's Comb", :seal_point, (3, 5), [
    "  #@^#^",
    ".^#..#.",
    ".#..#..",
    "..#...#",
    "...#@.#",
    "##....#",
    "###@.##",
    "####.##",
  ]),
  entry("The Ballroom", :seal_point, (3, 5), [
    ".#^#^#.  ",
    ".#.#.#.#^",
    ".#.#.#.#.",
    "...#.....",
    "...#.....",
    "##...#.##",
    "###@##.##",
    "######.##",
  ]),
  entry("Puffin Steps", :seal_point, (4, 6), [
    "   ^#^#^",
    " #..#.#.",
    "^#.#..#.",
    ".#.#.#..",
    ".#...#..",
    "..#..#.@",
    "#..#...#",
    "#@..#.##",
    "###.#.##",
  ]),
  entry("The Saddle", :seal_point, (3, 5), [
    ".^#   #^#",
    ".#.^#^#.#",
    ".#.#..#.#",
    ".#..#...#",
    "..#..#.##",
    "#..#...@#",
    "#@..##..#",
    "###.###.#",
  ]),
  entry("Widow's Sigh", :headlands, (3, 5), [
    "  #^#^.  ",
    "^##.#..#^",
    ".##.#..#.",
    "..#..#...",
    "@..#..#.#",
    "#@...#..#",
    "#..##..@#",
    "#.###.###",
  ]),
  entry(
    "Lantern Gallery",
    :headlands,
    (3, 5),
    [
      "  *#^.### ",
      "^#..#.#.#^",
      "..#.#.#.#.",
      "..#.#...#.",
      "@.#..#.#..",
      "#.*#......",
      "##..#.....",
      "###.###.##",
    ],
    tip: "Glow-worms live in hollows, and like every hollow, theirs has to reach the sea.",
  ),
  entry("Cormorant Ledge", :headlands, (4, 6), [
    "    ^#^#^",
    "  #..#.#.",
    "#^#.#..#.",
    "#.#.#.#..",
    "..#...#..",
    "...#.#..@",
    "##.#...@#",
    "##..##..#",
    "###.###.#",
  ]),
  entry("The Organ Loft", :headlands, (4, 6), [
    "    .^#^#^",
    "  .^.#..#.",
    "#^#.#..#..",
    "#.#.#.#..@",
    "#.#...#...",
    "#..#.#....",
    "##.#..*##.",
    "##..#####.",
    "###.#####.",
  ]),
  entry("Five Pipers", :headlands, (3, 5), [
    "   ##^.#^. ",
    "^#^.#@.#.#^",
    "..#.#..#.#.",
    "..#...#..#.",
    "...#.#..#..",
    "##.#..#...@",
    "##..#..##..",
    "###.##.###.",
  ]),
  entry("Giant's Bellows", :headlands, (4, 6), [
    "    #.^#^  ",
    "  .^#.#..#^",
    "^#..@.#.@..",
    ".#.#..#..#.",
    ".#...#..#*.",
    "..#.#..#...",
    "#.#..#...#.",
    "#..#..####.",
    "#@..#....#.",
    "###.####.#.",
  ]),
  entry(
    "Siren's Throat",
    :far_cliffs,
    (3, 5),
    [
      " #^.#.^ ",
      "^.#..#..",
      "@..#.#..",
      "#.#..#.#",
      "#.#.#..#",
      "#...#.##",
      "##.#..##",
      "##.#.###",
    ],
    tip: "Counting won't always be enough now. Press What if? to start a trial, and follow a guess in pencil. If it goes wrong, Rule out inks it the other way.",
  ),
  entry("Thunder Hole", :far_cliffs, (3, 5), [
    "  #.^#^#^",
    ".^#.#..#.",
    "..#.#.#..",
    "..#...#.#",
    ".#..##..#",
    "...#...##",
    "#.##.@###",
    "#.##.####",
  ]),
  entry("The Drowned Chapel", :far_cliffs, (4, 6), [
    "  ^.#^.  ",
    "..@.*#.#^",
    "..#.#..#.",
    "..#.#.#..",
    ".#..#...#",
    ".#.#..###",
    "...#.####",
    "..#..####",
    ".##.#####",
  ]),
  entry("Kraken's Lung", :far_cliffs, (4, 6), [
    "  #^.#^.  ",
    " *.@..#.#^",
    "^#..#.#.#.",
    "..#.#.#.#.",
    "#...#...#.",
    "##.#...#..",
    "##...##..#",
    "###.#...@#",
    "###.#.####",
  ]),
  entry("No Man's Sounding", :far_cliffs, (3, 5), [
    "^.#   #^#^#",
    ".#.^#^#.#.#",
    ".#.#..#.#.#",
    ".#...#..#..",
    "..#.#....#.",
    "#.#..###...",
    "#..#....#.#",
    "##.##.###.#",
  ]),
  entry("The Leviathan", :far_cliffs, (4, 6), [
    "     ^.#^.  ",
    "  #^.#.#.#^.",
    "^.*#.#.#..#.",
    "#.#..#..#.#.",
    "#...#..#..#.",
    ".#.#..#..#..",
    ".....#..#*.#",
    "....#..#..##",
    "#.###.##.###",
  ]),
]
