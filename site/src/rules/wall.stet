// Once a chamber has all its air, the cells around it can only be rock. This finds them.
import ./cave { Blowhole, Tide, Waterlines, chamber }
import ./chart { Chart, settled }
import ./grid { Cell, Cells, around, cell_count, cells_where, row_of, size_of, touch }

// The cells that Auto wall shades for a move from one chart to another. It's given just the
// readings and the waterlines, so it can't consult the real cave.
pub fn wall_for(
  blowholes: [Blowhole],
  waterlines: Waterlines,
  before: Chart,
  after: Chart,
) -> Cells {
  claim every cell: Cell {
    result[cell] == is_walled(blowholes, waterlines, before, after, cell)
  }

  var wall = [false; cell_count]
  if not cells_where(cell => after[cell] == :hollow and before[cell] != :hollow).has(true) {
    return wall
  }

  for blowhole in blowholes {
    for tide in Tide.all {
      (reading, waterline) = (blowhole.reading.at(tide), waterlines.at(tide))
      air = chamber(settled(after), waterline, blowhole.cell)
      if size_of(air) != reading { continue }
      if size_of(chamber(settled(before), waterline, blowhole.cell)) == reading { continue }
      for cell, mark in after {
        if mark == :unknown and row_of(cell) < waterline and around(cell).any(next => air[next]) {
          wall[cell] = true
        }
      }
    }
  }

  wall
}

// The move turned some cell hollow, and this one is unknown and borders a reading that's newly met.
pub spec fn is_walled(
  blowholes: [Blowhole],
  waterlines: Waterlines,
  before: Chart,
  after: Chart,
  cell: Cell,
) -> Bool {
  (any dug: Cell { after[dug] == :hollow and before[dug] != :hollow })
    and after[cell] == :unknown
    and any blowhole in blowholes {
      any tide: Tide {
        is_met(after, waterlines, blowhole, tide)
          and not is_met(before, waterlines, blowhole, tide)
          and borders(after, waterlines.at(tide), blowhole.cell, cell)
      }
    }
}

spec fn is_met(chart: Chart, waterlines: Waterlines, blowhole: Blowhole, tide: Tide) -> Bool {
  size_of(chamber(settled(chart), waterlines.at(tide), blowhole.cell)) == blowhole.reading.at(tide)
}

// The cell is above the waterline, and shares a side with the blowhole's settled air.
spec fn borders(chart: Chart, waterline: Int, blowhole: Cell, cell: Cell) -> Bool {
  row_of(cell) < waterline and any air: Cell {
    touch(air, cell) and chamber(settled(chart), waterline, blowhole)[air]
  }
}
