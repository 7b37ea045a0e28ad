// Once a chamber has all its air, the cells around it can only be rock. This finds them.
import ./cave { Blowhole, Tide, Waterlines, air, chamber, gives_readings }
import ./chart { Chart, chamber_grows, could_become, settled }
import ./flood { flood_is_closed }
import ./grid { Cell, Cells, around, cell_count, cells_where, row_of, size_of, touch }

// The cells that Auto wall shades for a move from one chart to another. It's given just the
// readings and the waterlines, so it can't consult the real cave.
pub fn wall_for(
  blowholes: [Blowhole],
  waterlines: Waterlines,
  before: Chart,
  after: Chart,
) -> Cells {
  claim every cell: Cell {
    result[cell] == is_walled(blowholes, waterlines, before, after, cell)
  }

  has_dug = cells_where(cell => after[cell] == :hollow and before[cell] != :hollow).has(true)
  if not has_dug { return [false; cell_count] }
  walls = blowholes.map(
    blowhole => Tide.all.map(tide => reading_wall(blowhole, waterlines, tide, before, after))
  )

  cells_where(cell => walls.any(by_tide => by_tide.any(wall => wall[cell])))
}

// This is empty unless the reading is met after the move and wasn't before.
fn reading_wall(
  blowhole: Blowhole,
  waterlines: Waterlines,
  tide: Tide,
  before: Chart,
  after: Chart,
) -> Cells {
  claim every cell: Cell {
    result[cell]
      == (after[cell] == :unknown
        and is_met(after, waterlines, blowhole, tide)
        and not is_met(before, waterlines, blowhole, tide)
        and borders(after, waterlines.at(tide), blowhole.cell, cell))
  }

  (reading, waterline) = (blowhole.reading.at(tide), waterlines.at(tide))
  (was, now) = (
    chamber(settled(before), waterline, blowhole.cell),
    chamber(settled(after), waterline, blowhole.cell),
  )

  if size_of(now) != reading or size_of(was) == reading { return [false; cell_count] }
  cells_where(cell => {
    after[cell] == :unknown and row_of(cell) < waterline and around(cell).any(next => now[next])
  })
}

// The move turned some cell hollow, and this one is unknown and borders a reading that's newly met.
pub spec fn is_walled(
  blowholes: [Blowhole],
  waterlines: Waterlines,
  before: Chart,
  after: Chart,
  cell: Cell,
) -> Bool {
  (any dug: Cell { after[dug] == :hollow and before[dug] != :hollow })
    and after[cell] == :unknown
    and any blowhole in blowholes {
      any tide: Tide {
        is_met(after, waterlines, blowhole, tide)
          and not is_met(before, waterlines, blowhole, tide)
          and borders(after, waterlines.at(tide), blowhole.cell, cell)
      }
    }
}

spec fn is_met(chart: Chart, waterlines: Waterlines, blowhole: Blowhole, tide: Tide) -> Bool {
  size_of(chamber(settled(chart), waterlines.at(tide), blowhole.cell)) == blowhole.reading.at(tide)
}

// The cell is above the waterline, and shares a side with the blowhole's settled air.
spec fn borders(chart: Chart, waterline: Int, blowhole: Cell, cell: Cell) -> Bool {
  row_of(cell) < waterline and any air: Cell {
    touch(air, cell) and chamber(settled(chart), waterline, blowhole)[air]
  }
}

// The harm that a wall could do is to shut off the answer. But however the chart could have been
// finished to give the readings, the wall is rock there too.
pub proof fn no_false_wall(
  blowholes: [Blowhole],
  waterlines: Waterlines,
  before: Chart,
  after: Chart,
  finished: Cells,
) {
  require could_become(after, finished) and gives_readings(finished, waterlines, blowholes)
  claim every cell: Cell {
    if is_walled(blowholes, waterlines, before, after, cell) { not finished[cell] }
  }

  prove every blowhole in blowholes {
    every tide: Tide {
      every cell: Cell {
        if finished[cell]
            and after[cell] == :unknown
            and borders(after, waterlines.at(tide), blowhole.cell, cell) {
          not is_met(after, waterlines, blowhole, tide)
        }
      }
    }
  } by {
    hollow_border_adds_air(after, finished, waterlines.at(tide), blowhole.cell, cell)
  }
}

proof fn hollow_border_adds_air(
  chart: Chart,
  finished: Cells,
  waterline: Int,
  blowhole: Cell,
  cell: Cell,
) {
  spec so_far = chamber(settled(chart), waterline, blowhole)
  spec whole = chamber(finished, waterline, blowhole)

  require could_become(chart, finished)

  claim if finished[cell]
      and chart[cell] == :unknown
      and borders(chart, waterline, blowhole, cell) {
    size_of(so_far) < size_of(whole)
  }

  chamber_grows(settled(chart), finished, waterline, blowhole)
  flood_is_closed(air(settled(chart), waterline), blowhole)
}
