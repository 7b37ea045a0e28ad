import ./drawing { read_cave }
import ./samples { at, charted, sample_cave }

test "the first thing to see is the wall between two blowholes that differ" {
  found = next_deduction(sample_cave(), blank_chart(sample_cave())) else panic("stuck")
  expect found
    == Deduction { shading: Shading { cell: at(1, 0), mark: :rock }, clash: :joined(0, 1, :high) }
}

test "nothing is deduced where the readings leave a choice" {
  // The hollow beside the blowhole could be on either side.
  cave = read_cave([".^#", "#.#", "#.#", "#.#"], high: 1, middle: 2) else panic("malformed")
  expect next_deduction(cave, charted(cave, ["?^?", "#.#", "#.#"])) is none
}
