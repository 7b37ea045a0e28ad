// A chamber has to get down to the water, since every hollow connects to the sea. This works out
// the least air that it needs for that.
import ./cave { Cave, Tide, air, all_reach_sea, chamber, higher }
import ./chart { Chart, chamber_grows, could_become, is_answer, possible, settled }
import ./flood { connects, flood, flood_is_closed, floods_agree, more_open_connects, stays_inside }
import ./grid {
  Cell, Cells, around, cells_where, is_within, part_is_no_larger, part_is_smaller, parts_add_up,
  row_of, set_of, size_of, touch,
}

part proofs/budget

// `above` is the air over the next higher tide's line, and `below` is the rest.
pub data Need { above: Int, below: Int }

// However the chart is finished, the chamber needs this much above the line if the next higher
// tide's readings are to be right, and this much below it to reach the water. This isn't said of
// right answers alone, since a hint gives these numbers for a chart that has none.
pub spec fn is_needed(cave: Cave, chart: Chart, blowhole: Cell, tide: Tide, need: Need) -> Bool {
  line = match tide {
    :low => cave.plan.waterlines.middle
    :middle => cave.plan.waterlines.high
    :high => 0
  }

  (tide != :high or need.above == 0) and every hollows: Cells {
    whole = chamber(hollows, cave.waterline(tide), blowhole)
    if could_become(chart, hollows) {
      (if gives_higher_readings(cave, hollows, tide) { need.above <= size_of(air(whole, line)) })
        and if reaches_water(hollows, cave.waterline(tide), blowhole) {
          need.below <= size_of(under(whole, line))
        }
    }
  }
}

spec fn gives_higher_readings(cave: Cave, hollows: Cells, tide: Tide) -> Bool {
  next = higher(tide) else return true
  every blowhole in cave.blowholes {
    blowhole.reading.at(next) == size_of(chamber(hollows, cave.waterline(next), blowhole.cell))
  }
}

// The blowhole's air touches a hollow that's flooded.
spec fn reaches_water(hollows: Cells, waterline: Int, blowhole: Cell) -> Bool {
  any edge: Cell {
    any water: Cell {
      chamber(hollows, waterline, blowhole)[edge]
        and touch(edge, water)
        and hollows[water]
        and row_of(water) >= waterline
    }
  }
}

pub fn least_air(cave: Cave, chart: Chart, blowhole: Cell, tide: Tide) -> Need {
  claim is_needed(cave, chart, blowhole, tide, result)
  claim every answer: Cells {
    if is_answer(cave, chart, answer) {
      result.above + result.below <= size_of(chamber(answer, cave.waterline(tide), blowhole))
    }
  }

  waterline = cave.waterline(tide)
  ceiling = if higher(tide) is some(next) { cave.waterline(next) } else { 0 }
  cells = chamber(settled(chart), waterline, blowhole)
  if not cells[blowhole] { return Need { above: 0, below: 0 } }

  readings = higher_readings(cave, cells, tide)
  digs = digs_to_water(possible(chart), cells, blowhole, ceiling, waterline)
  need = Need {
    above: max(size_of(air(cells, ceiling)), readings.sum()),
    below: size_of(under(cells, ceiling)) + digs,
  }

  prove every hollows: Cells {
    if could_become(chart, hollows) and gives_higher_readings(cave, hollows, tide) {
      need.above <= size_of(air(chamber(hollows, waterline, blowhole), ceiling))
    }
  } by {
    spec whole = chamber(hollows, waterline, blowhole)
    chamber_grows(settled(chart), hollows, waterline, blowhole)
    part_is_no_larger(air(cells, ceiling), air(whole, ceiling))
    prove every reading in readings { is_size_within(hollows, whole, ceiling, reading) }
    sizes_fit(hollows, blowhole, ceiling, waterline, readings)
  }

  prove every hollows: Cells {
    if could_become(chart, hollows) and reaches_water(hollows, waterline, blowhole) {
      need.below <= size_of(under(chamber(hollows, waterline, blowhole), ceiling))
    }
  } by {
    chamber_grows(settled(chart), hollows, waterline, blowhole)
    chamber_leads_to_water(hollows, possible(chart), blowhole, waterline)
  }

  prove every answer: Cells {
    if is_answer(cave, chart, answer) {
      need.above + need.below <= size_of(chamber(answer, waterline, blowhole))
    }
  } by {
    spec whole = chamber(answer, waterline, blowhole)
    chamber_grows(settled(chart), answer, waterline, blowhole)
    chamber_meets_water(answer, cave.plan.sea, blowhole, waterline)
    prove gives_higher_readings(cave, answer, tide)
    parts_add_up(air(whole, ceiling), under(whole, ceiling), whole)
  }

  need
}

fn under(cells: Cells, ceiling: Int) -> Cells {
  claim every cell: Cell { result[cell] == (cells[cell] and row_of(cell) >= ceiling) }

  cells_where(cell => cells[cell] and row_of(cell) >= ceiling)
}

// What a chamber's blowholes read at the next higher tide. Equal readings may be counting the same
// cells, so each is only listed once.
fn higher_readings(cave: Cave, cells: Cells, tide: Tide) -> List<Int> {
  claim every later in 0..result.size {
    every earlier in 0..later { result[earlier] != result[later] }
  }

  claim every reading in result {
    higher(tide) is some(next) and any blowhole in cave.blowholes {
      cells[blowhole.cell] and blowhole.reading.at(next) == reading
    }
  }

  next = higher(tide) else return []
  var readings = List<Int>()
  for blowhole in cave.blowholes {
    reading = blowhole.reading.at(next)
    if cells[blowhole.cell] and not readings.has(reading) { readings.push(reading) }
  }

  readings
}

// The fewest cells that a chamber has to gain, from the row `ceiling` down, before it touches the
// water. It grows by a layer at a time, and cells above the ceiling cost nothing.
fn digs_to_water(open: Cells, cells: Cells, from: Cell, ceiling: Int, waterline: Int) -> Int {
  claim every whole: Cells {
    if is_within(cells, whole) and cells[from] and leads_to_water(whole, open, from, waterline) {
      size_of(under(cells, ceiling)) + result <= size_of(under(whole, ceiling))
    }
  }

  var free = cells_where(cell => cells[cell] or (open[cell] and row_of(cell) < ceiling))
  var digs = 0

  loop {
    invariant every whole: Cells {
      if is_within(cells, whole) and cells[from] and leads_to_water(whole, open, from, waterline) {
        size_of(under(cells, ceiling)) + digs <= size_of(shared(whole, free, ceiling))
      }
    }

    wider = widened(free, open, from)
    if air(wider, waterline) != wider { break }

    // A chamber that's walled in is better reported as cut off from the sea.
    if wider == free {
      digs = 0
      break
    }

    prove every whole: Cells {
      if cells[from] and leads_to_water(whole, open, from, waterline) {
        size_of(shared(whole, free, ceiling)) < size_of(shared(whole, wider, ceiling))
      }
    } by {
      layer_gains_a_cell(whole, open, free, from, ceiling, waterline)
    }

    free = wider
    digs += 1
  }

  prove every whole: Cells {
    size_of(shared(whole, free, ceiling)) <= size_of(under(whole, ceiling))
  } by {
    part_is_no_larger(shared(whole, free, ceiling), under(whole, ceiling))
  }

  digs
}

// The free cells, and a layer of open ones round those that connect to `from`.
fn widened(free: Cells, open: Cells, from: Cell) -> Cells {
  claim is_within(free, result)
  claim every cell: Cell {
    every next: Cell {
      if connects(free, from, cell) and touch(cell, next) and open[next] { result[next] }
    }
  }

  reached = flood(free, from)
  cells_where(cell => free[cell] or (open[cell] and around(cell).any(next => reached[next])))
}

// This is a set of open cells, through which `from` connects to the water's edge.
spec fn leads_to_water(whole: Cells, open: Cells, from: Cell, waterline: Int) -> Bool {
  is_within(whole, open) and any edge: Cell {
    any water: Cell {
      connects(whole, from, edge)
        and touch(edge, water)
        and open[water]
        and row_of(water) >= waterline
    }
  }
}
