import ./samples { surveyed, twin_cave }

// A has just its 2 cells at high tide, and is still open below. B is walled in with 3.
fn sample() -> Report { report_on(surveyed(twin_cave(), ["^#^.#", ".#.#", "..#"])) }

test "a line has its own blowhole's counts at its own tide" {
  expect sample().line(0, :high).gauge == Gauge { reading: 2, settled: 2, possible: 2 }
  expect sample().line(0, :low).gauge == Gauge { reading: 16, settled: 4, possible: 15 }
  expect sample().line(1, :middle).gauge == Gauge { reading: 8, settled: 3, possible: 3 }
  expect sample().met_count() == 2
}

test "the flag that's explained is the leftmost at this tide, or else the first of all" {
  flags = Tide.all.map(tide => sample().first_flag(tide).map(line => (line.blowhole, line.tide)))
  expect flags == [some((0, :low)), some((0, :middle)), some((0, :middle))]
  expect report_on(Survey(twin_cave())).first_flag(:high) is none
}
