import ./cave { Reading }
import ./samples { at, sample_cave }

test "a drawing gives each blowhole its readings, from left to right" {
  cave = sample_cave()
  expect cave.blowholes.map(blowhole => blowhole.cell) == [at(0, 0), at(2, 0)]
  expect cave.blowholes[0].reading == Reading { low: 16, middle: 8, high: 2 }
  expect cave.blowholes[1].reading == Reading { low: 16, middle: 8, high: 3 }
}

test "blowholes, fossils, glow-worms and the cliff's foot are given, and the rest is hidden" {
  plan = sample_cave().plan
  expect [at(0, 0), at(3, 2), at(5, 2), at(0, 4), at(3, 4)].all(cell => plan.given[cell])
  expect [at(1, 0), at(3, 0), at(5, 3)].all(cell => not plan.given[cell])
}

test "a cave is refused if a hollow is cut off from the sea" {
  expect read_cave(["^##", ".##", ".##", ".##"], high: 1, middle: 2) is not none
  expect read_cave(["^#.", ".##", ".##", ".##"], high: 1, middle: 2) is none
  expect read_cave(["^##", ".##", ".##", "#.#"], high: 1, middle: 2) is none
}

test "a malformed drawing is refused" {
  expect read_cave([], high: 1, middle: 2) is none
  expect read_cave(["^##", ".#", ".##", ".##"], high: 1, middle: 2) is none
  expect read_cave(["^#?", ".##", ".##", ".##"], high: 1, middle: 2) is none
  expect read_cave(["^##", ".##", ".##", ".##"], high: 2, middle: 2) is none
  expect read_cave([".".repeat(17)[..]; 4], high: 1, middle: 2) is none
}

test "a blowhole has to be above high tide, and have a column to itself" {
  expect read_cave([" ##", "^##", ".##", ".##", ".##"], high: 2, middle: 3) is not none
  expect read_cave([" ##", "^##", ".##", ".##", ".##"], high: 1, middle: 3) is none
  expect read_cave(["^##", "^##", ".##", ".##", ".##"], high: 2, middle: 3) is none
}
