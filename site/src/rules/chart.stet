// A chart is the player's picture of a cave. This says when its readings are flagged, and when it's
// solved.
import ./cave { Blowhole, Cave, Tide, air, all_reach_sea, chamber, cut_off, gives_readings }
import ./flood { connects, more_open_connects }
import ./grid { Cell, Cells, cell_count, cells_where, is_within, size_of }

pub type Mark = unknown | rock | hollow
pub type Chart = [Mark; cell_count]

pub table opposite(mark: Mark) -> Mark {
  :rock    => :hollow
  :hollow  => :rock
  :unknown => :unknown
}

// The chart that a player starts with.
pub fn blank_chart(cave: Cave) -> Chart {
  claim every cell: Cell {
    result[cell] == if cave.plan.given[cell] { true_mark(cave, cell) } else { :unknown }
  }

  var chart = [Mark.unknown; cell_count]
  for cell in 0..cell_count {
    if cave.plan.given[cell] { chart[cell] = true_mark(cave, cell) }
  }

  chart
}

pub fn true_mark(cave: Cave, cell: Cell) -> Mark {
  claim result != :unknown and (result == :hollow) == cave.plan.hollows[cell]

  if cave.plan.hollows[cell] { :hollow } else { :rock }
}

// The cells that the chart says are hollow.
pub fn settled(chart: Chart) -> Cells {
  claim every cell: Cell { result[cell] == (chart[cell] == :hollow) }

  cells_where(cell => chart[cell] == :hollow)
}

// The cells that may yet turn out to be hollow.
pub fn possible(chart: Chart) -> Cells {
  claim every cell: Cell { result[cell] == (chart[cell] != :rock) }

  cells_where(cell => chart[cell] != :rock)
}

pub type Verdict = undecided | met | too_much | too_little

// One reading, beside the air that the chart gives it.
pub data Gauge { reading: Int, settled: Int, possible: Int }

pub fn Gauge.verdict(self) -> Verdict {
  if @settled > @reading { return :too_much }
  if @possible < @reading { return :too_little }
  if @settled == @reading { :met } else { :undecided }
}

pub fn Gauge.is_flagged(self) -> Bool { @verdict() is :too_much | :too_little }

pub fn gauge(cave: Cave, chart: Chart, blowhole: Blowhole, tide: Tide) -> Gauge {
  spec reading = blowhole.reading.at(tide)
  spec settled_air = size_of(chamber(settled(chart), cave.waterline(tide), blowhole.cell))
  spec possible_air = size_of(chamber(possible(chart), cave.waterline(tide), blowhole.cell))

  // A reading is flagged just when the settled air exceeds it or the possible air falls short.
  claim result.is_flagged() == (settled_air > reading or possible_air < reading)
  claim (result.verdict() == :too_much) == (settled_air > reading)
  claim (result.verdict() == :met) == (settled_air == reading)
  claim result == Gauge { reading, settled: settled_air, possible: possible_air }

  proof chamber_grows(settled(chart), possible(chart), cave.waterline(tide), blowhole.cell)
  Gauge {
    reading: blowhole.reading.at(tide),
    settled: size_of(chamber(settled(chart), cave.waterline(tide), blowhole.cell)),
    possible: size_of(chamber(possible(chart), cave.waterline(tide), blowhole.cell)),
  }
}

// The chart's hollows that its rock has walled off from the sea.
pub fn cut_off_hollows(cave: Cave, chart: Chart) -> Cells {
  claim every cell: Cell {
    result[cell] == (chart[cell] == :hollow and not connects(possible(chart), cave.plan.sea, cell))
  }

  cut_off(settled(chart), possible(chart), cave.plan.sea)
}

// Cells that are still unknown count as rock, so nobody has to fill those in to finish. The chart
// is judged by the rules, and is never compared with the hidden cave.
pub fn is_solved(cave: Cave, chart: Chart) -> Bool {
  claim result == obeys_rules(cave, settled(chart))

  meets_readings(cave, chart)
    and not cut_off(settled(chart), settled(chart), cave.plan.sea).has(true)
}

// The chart with rock wherever it was unknown.
pub fn filled_in(take chart: Chart) -> Chart {
  claim every cell: Cell {
    result[cell] == if (old chart)[cell] == :hollow { :hollow } else { :rock }
  }

  for edit mark in chart {
    if mark == :unknown { mark = :rock }
  }

  chart
}

pub fn meets_readings(cave: Cave, chart: Chart) -> Bool {
  claim result == gives_readings(settled(chart), cave.plan.waterlines, cave.blowholes)

  hollows = settled(chart)
  cave.blowholes.all(
    blowhole => Tide.all.all(
      tide => size_of(chamber(hollows, cave.waterline(tide), blowhole.cell))
        == blowhole.reading.at(tide)
    )
  )
}

pub spec fn obeys_rules(cave: Cave, hollows: Cells) -> Bool {
  gives_readings(hollows, cave.plan.waterlines, cave.blowholes)
    and all_reach_sea(hollows, cave.plan.sea)
}

// Shading the rest of the chart could give just these hollows.
pub spec fn could_become(chart: Chart, hollows: Cells) -> Bool {
  every cell: Cell {
    chart[cell] == :unknown or hollows[cell] == (chart[cell] == :hollow)
  }
}

// These hollows are a right answer that agrees with the chart.
pub spec fn is_answer(cave: Cave, chart: Chart, hollows: Cells) -> Bool {
  could_become(chart, hollows) and obeys_rules(cave, hollows)
}

// The harm that a flag could do is to send a player back over good work. But if there's any way to
// finish the chart that gives a reading, that reading isn't flagged.
pub proof fn no_false_flag(
  cave: Cave,
  chart: Chart,
  finished: Cells,
  blowhole: Blowhole,
  tide: Tide,
) {
  require could_become(chart, finished)
  require size_of(chamber(finished, cave.waterline(tide), blowhole.cell))
    == blowhole.reading.at(tide)
  claim not gauge(cave, chart, blowhole, tide).is_flagged()

  chamber_grows(settled(chart), finished, cave.waterline(tide), blowhole.cell)
  chamber_grows(finished, possible(chart), cave.waterline(tide), blowhole.cell)
}

// Nor is a hollow called cut off while there's a way to finish that joins everything to the sea.
pub proof fn no_false_cut_off(cave: Cave, chart: Chart, finished: Cells) {
  require could_become(chart, finished) and all_reach_sea(finished, cave.plan.sea)
  claim every cell: Cell { not cut_off_hollows(cave, chart)[cell] }

  more_open_connects(finished, possible(chart), cave.plan.sea)
}

// Every cave can be solved, and a player who shades the real one is never refused.
pub proof fn real_cave_solves(cave: Cave, chart: Chart) {
  require every cell: Cell { (chart[cell] == :hollow) == cave.plan.hollows[cell] }
  claim is_solved(cave, chart)
}

// The chart that a solved cave shows is still solved, and no reading on it is flagged.
pub proof fn filling_in_spoils_nothing(cave: Cave, chart: Chart) {
  require is_solved(cave, chart)
  claim is_solved(cave, filled_in(chart))
  claim every blowhole in cave.blowholes {
    every tide: Tide {
      gauge(cave, filled_in(chart), blowhole, tide).verdict() == :met
    }
  }
}

pub proof fn chamber_grows(fewer: Cells, more: Cells, waterline: Int, blowhole: Cell) {
  require is_within(fewer, more)
  claim is_within(chamber(fewer, waterline, blowhole), chamber(more, waterline, blowhole))
  claim size_of(chamber(fewer, waterline, blowhole)) <= size_of(chamber(more, waterline, blowhole))

  more_open_connects(air(fewer, waterline), air(more, waterline), blowhole)
}
