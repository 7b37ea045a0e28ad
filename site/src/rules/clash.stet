// Finds a reason why a chart can't be finished. Hints are built on this, and it sees further than
// the flags do. Each reason is one that a person can check by counting.
import ./budget { Need, is_needed, least_air }
import ./cave { Cave, Tide, air, chamber }
import ./chart {
  Chart, chamber_grows, cut_off_hollows, gauge, is_answer, no_false_cut_off, no_false_flag,
  possible, settled,
}
import ./flood { connects, floods_agree }
import ./grid { Cell, Cells }
import ./report { Line, is_true_line }

// These are listed from the easiest to see to the hardest.
pub type Clash =
  | flagged(Line)
  | cut_off
  | joined(first: Int, second: Int, tide: Tide)  // They share air, but their readings differ.
  | too_deep(Budget)

// One reading, beside the air that its chamber needs to reach the water.
pub data Budget { blowhole: Int, tide: Tide, reading: Int, need: Need }

// Each blowhole, tide and number in the clash is true of this chart, and they do conflict.
pub spec fn is_true_clash(cave: Cave, chart: Chart, clash: Clash) -> Bool {
  count = cave.blowholes.size
  match clash {
    :flagged(line) => is_true_line(cave, chart, line) and line.gauge.is_flagged()
    :cut_off => any cell: Cell {
      chart[cell] == :hollow and not connects(possible(chart), cave.plan.sea, cell)
    }
    :joined(first, second, tide) => 0 <= first < count
      and 0 <= second < count
      and cave.blowholes[first].reading.at(tide) != cave.blowholes[second].reading.at(tide)
      and connects(
        air(settled(chart), cave.waterline(tide)),
        cave.blowholes[first].cell,
        cave.blowholes[second].cell,
      )
    :too_deep(Budget { blowhole, tide, reading, need }) => 0 <= blowhole < count
      and reading == cave.blowholes[blowhole].reading.at(tide)
      and need.above + need.below > reading
      and is_needed(cave, chart, cave.blowholes[blowhole].cell, tide, need)
  }
}

// If a chart had no clash until one cell changed, pass that cell's row. It saves looking at the
// tides that have the cell deep under water.
pub fn find_clash(cave: Cave, chart: Chart, changed_row: Int = 0) -> Clash? {
  claim if result is some(clash) { is_true_clash(cave, chart, clash) }
  claim if result is not none { is_hopeless(cave, chart) }

  for tide in reverse Tide.all {
    if changed_row > cave.waterline(tide) { continue }
    for index in 0..cave.blowholes.size {
      if clash_at(cave, chart, index, tide) is some(clash) { return clash }
    }
  }

  if not cut_off_hollows(cave, chart).has(true) { return none }
  prove every answer: Cells {
    if is_answer(cave, chart, answer) { false }
  } by {
    no_false_cut_off(cave, chart, answer)
  }

  :cut_off
}

pub spec fn is_hopeless(cave: Cave, chart: Chart) -> Bool {
  every hollows: Cells { not is_answer(cave, chart, hollows) }
}

fn clash_at(cave: Cave, chart: Chart, index: Int, tide: Tide) -> Clash? {
  claim if result is some(clash) { is_true_clash(cave, chart, clash) }
  claim if result is not none { is_hopeless(cave, chart) }

  (blowhole, waterline) = (cave.blowholes[index], cave.waterline(tide))
  reading = blowhole.reading.at(tide)
  cells = chamber(settled(chart), waterline, blowhole.cell)
  rival =
    cave.blowholes.find_where(other => cells[other.cell] and other.reading.at(tide) != reading)
  if rival is some(second) {
    prove every answer: Cells {
      if is_answer(cave, chart, answer) { false }
    } by {
      chamber_grows(settled(chart), answer, waterline, blowhole.cell)
      floods_agree(air(answer, waterline), blowhole.cell, cave.blowholes[second].cell)
    }

    return :joined(index, second, tide)
  }

  line = Line { blowhole: index, tide, gauge: gauge(cave, chart, blowhole, tide) }
  if line.gauge.is_flagged() {
    prove every answer: Cells {
      if is_answer(cave, chart, answer) { false }
    } by {
      no_false_flag(cave, chart, answer, blowhole, tide)
    }

    return :flagged(line)
  }

  need = least_air(cave, chart, blowhole.cell, tide)
  if need.above + need.below <= reading { return none }
  :too_deep(Budget { blowhole: index, tide, reading, need })
}
