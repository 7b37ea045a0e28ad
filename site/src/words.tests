import ./rules/chart { Gauge, Mark }
import ./rules/deduce { Shading }
import ./rules/samples { twin_cave }

fn explained(mark: Mark, clash: Clash, forces: List<Shading> = []) -> Text {
  reasoning(Deduction { shading: Shading { cell: 0, mark }, forces, clash }, twin_cave())
}

test "a broken reading is explained by the count that breaks it" {
  over = Line { blowhole: 0, tide: :high, gauge: Gauge { reading: 2, settled: 3, possible: 9 } }
  short = Line { blowhole: 1, tide: :low, gauge: Gauge { reading: 16, settled: 3, possible: 9 } }
  expect explained(:rock, :flagged(over))
    == "It's rock. If it were hollow, A would have 3 cells of air at high tide, but it reads 2."
  expect explained(:hollow, :flagged(short))
    == "It's hollow. If it were rock, B would have room for only 9 at low tide, but it reads 16."
}

test "a chamber that can't get down to the water is explained by what it needs" {
  high = Budget { blowhole: 0, tide: :high, reading: 2, above: 0, below: 3 }
  low = Budget { blowhole: 1, tide: :low, reading: 9, above: 8, below: 2 }
  expect consequence(:too_deep(high), twin_cave())
    == "A would need 3 cells to reach the water at high tide, but it reads 2"
  expect consequence(:too_deep(low), twin_cave())
    == "B would need 8 above the middle line and 2 below it to reach the water at low tide, but it reads 9"
}

test "a supposition mentions what it forces" {
  expect explained(:hollow, :stranded, forces: [Shading { cell: 1, mark: :rock }])
    == "It's hollow. If it were rock, that would force the small mark, and then a hollow would be cut off from the sea."
}
