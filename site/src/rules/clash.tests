import random
import ./grid { cell_count }
import ./chart { blank_chart, true_mark }
import ./drawing { read_cave }
import ./samples { charted, sample_cave }

fn clash_in(drawing: [Str]) -> Clash? { find_clash(sample_cave(), charted(sample_cave(), drawing)) }

test "a blank chart has no clash" { expect clash_in([]) is none }

test "blowholes whose readings differ can't share air" {
  expect clash_in(["^."]) == some(:joined(0, 1, :high))
}

test "a chamber has to keep enough air to get down to the water" {
  expect clash_in(["^#", "??"]) is none
  budget = Budget { blowhole: 1, tide: :high, reading: 3, need: Need { above: 0, below: 4 } }
  expect clash_in(["^#^.."]) == some(:too_deep(budget))
}

test "air that's counted at high tide is spoken for at middle tide" {
  drawing = ["#^.#", "#..#", "#.##", "#.##", "#.##"]
  cave = read_cave(drawing, high: 2, middle: 3) else panic("malformed")
  budget = Budget { blowhole: 0, tide: :middle, reading: 5, need: Need { above: 4, below: 2 } }
  expect find_clash(cave, charted(cave, ["?^", "?.", "?.."])) == some(:too_deep(budget))
}

// This is what makes a hint safe to follow.
test "a chart that's true to its cave has no clash" (seed: u32) {
  var rng = random.new(seed)
  for _ in 0..20 {
    cave = random_cave(edit rng)
    var chart = blank_chart(cave)
    share = rng.float()
    for cell in 0..cell_count {
      if rng.chance(share) { chart[cell] = true_mark(cave, cell) }
    }

    expect find_clash(cave, chart) is none
  }
}

// Seven columns and three blowholes, with pockets, loops and dead ends as they happen to fall.
fn random_cave(edit rng: random.Rng) -> Cave {
  loop {
    var lines = List<Text>()
    for row in 0..7 {
      var line = ""
      for column in 0..7 {
        is_blowhole = row == 0 and column % 3 == 0
        line.add(if is_blowhole { "^" } else if rng.chance(0.65) { "." } else { "#" })
      }

      lines.push(line)
    }

    if read_cave(lines.map(line => line[..]), high: 2, middle: 4) is some(cave) { return cave }
  }
}
