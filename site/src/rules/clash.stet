// Finds a reason why a chart can't be finished. Hints are built on this, and it sees further than
// the flags do. Each reason is one that a person can check by counting.
import ./cave { Cave, Tide, air, chamber }
import ./chart { Chart, gauge, possible, settled, stranded }
import ./grid { Cell, Cells, around, cell_count, cells_where, row_of, size_of }
import ./report { Line }

// These are listed from the easiest to see to the hardest.
pub type Clash =
  | flagged(Line)
  | stranded
  | joined(first: Int, second: Int, tide: Tide)  // They share air, but their readings differ.
  | too_deep(Budget)

// The least air that a chamber needs if it's to reach the water, as it must to reach the sea.
// `above` is what lies over the next higher tide's line, and `below` is the rest.
pub data Budget { blowhole: Int, tide: Tide, reading: Int, above: Int, below: Int }

pub fn find_clash(cave: Cave, chart: Chart) -> Clash? {
  for tide in reverse Tide.all {
    for index in 0..cave.blowholes.size {
      if clash_at(cave, chart, index, tide) is some(clash) { return clash }
    }
  }

  if stranded(cave, chart).has(true) { :stranded } else { none }
}

fn clash_at(cave: Cave, chart: Chart, index: Int, tide: Tide) -> Clash? {
  blowhole = cave.blowholes[index]
  line = Line { blowhole: index, tide, gauge: gauge(cave, chart, blowhole, tide) }
  cells = chamber(settled(chart), cave.waterline(tide), blowhole.cell)
  reading = line.gauge.reading
  rival =
    cave.blowholes.find_where(other => cells[other.cell] and other.reading.at(tide) != reading)
  if rival is some(second) { return :joined(index, second, tide) }
  if line.gauge.is_flagged() { return :flagged(line) }

  ceiling = if higher(tide) is some(next) { cave.waterline(next) } else { 0 }
  settled_above = size_of(air(cells, ceiling))
  above = max(settled_above, air_at_higher_tide(cave, cells, tide))
  digs = try digs_to_water(chart, cells, blowhole.cell, ceiling, cave.waterline(tide))
  below = line.gauge.settled - settled_above + digs
  if above + below <= reading { return none }
  :too_deep(Budget { blowhole: index, tide, reading, above, below })
}

pub table higher(tide: Tide) -> Tide? {
  :low    => some(:middle)
  :middle => some(:high)
  :high   => none
}

// A chamber takes in all the air that its blowholes have at a higher tide. Those whose readings
// differ there can't be counting the same cells.
fn air_at_higher_tide(cave: Cave, cells: Cells, tide: Tide) -> Int {
  next = higher(tide) else return 0
  var readings = List<Int>()
  for blowhole in cave.blowholes {
    reading = blowhole.reading.at(next)
    if cells[blowhole.cell] and not readings.has(reading) { readings.push(reading) }
  }

  readings.sum()
}

// The fewest cells that a chamber has to gain, from the row `ceiling` down, before it touches the
// water. Returns none if rock bars every way.
fn digs_to_water(chart: Chart, cells: Cells, from: Cell, ceiling: Int, waterline: Int) -> Int? {
  var is_seen = [false; cell_count], queue = Deque<(Cell, Int)>()
  queue.push_back((from, 0))
  while queue.pop_front() is some((cell, digs)) {
    for next in around(cell) {
      if is_seen[next] or chart[next] == :rock { continue }
      if row_of(next) >= waterline { return digs }
      is_seen[next] = true

      // Free steps jump the queue, which keeps it in order of cost.
      if cells[next] or row_of(next) < ceiling {
        queue.push_front((next, digs))
      } else {
        queue.push_back((next, digs + 1))
      }
    }
  }

  none
}
