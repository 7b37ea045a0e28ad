// Sorts a chart's air into the chambers that its blowholes breathe through.
import ./cave { Blowhole, Cave, Tide, air, chamber }
import ./chart { Chart, settled }
import ./flood { floods_agree }
import ./grid { Cell, Cells }

// `blowholes` has positions in the cave's list, and has several if they share the air.
pub data Chamber { cells: Cells, blowholes: List<Int> }

pub fn chambers(cave: Cave, chart: Chart, tide: Tide) -> List<Chamber> {
  claim are_chambers_of(cave.blowholes, settled(chart), cave.waterline(tide), result)
  claim are_apart(result)

  (hollows, waterline) = (settled(chart), cave.waterline(tide))
  var found = List<Chamber>()
  for index, blowhole in cave.blowholes {
    invariant are_chambers_of(cave.blowholes[..index], hollows, waterline, found)

    prove every known in found {
      is_same_or_apart(known.cells, chamber(hollows, waterline, blowhole.cell), blowhole.cell)
    } by {
      same_or_apart(hollows, waterline, cave.blowholes[known.blowholes[0]].cell, blowhole.cell)
    }

    if found.find_where(known => known.cells[blowhole.cell]) is some(at) {
      found[at].blowholes.push(index)
    } else {
      found.push(Chamber { cells: chamber(hollows, waterline, blowhole.cell), blowholes: [index] })
    }
  }

  found
}

// Each blowhole is listed in a chamber, which has just the air that connects to it. No chamber is
// without a blowhole, or lists one twice.
pub spec fn are_chambers_of(
  blowholes: [Blowhole],
  hollows: Cells,
  waterline: Int,
  found: [Chamber],
) -> Bool {
  (every index in 0..blowholes.size {
    any known in found { known.blowholes.has(index) }
  })
    and every known in found {
      known.blowholes.size > 0 and every at, index in known.blowholes {
        0 <= index < blowholes.size
          and known.cells == chamber(hollows, waterline, blowholes[index].cell)
          and (at == 0 or known.blowholes[at - 1] < index)
      }
    }
}

// No cell is colored twice, so blowholes that share their air are listed together.
pub spec fn are_apart(found: [Chamber]) -> Bool {
  every later in 0..found.size {
    every earlier in 0..later {
      every cell: Cell {
        not (found[earlier].cells[cell] and found[later].cells[cell])
      }
    }
  }
}

// A chamber that has this blowhole is the blowhole's own, and any other has no cell in common.
spec fn is_same_or_apart(other: Cells, own: Cells, blowhole: Cell) -> Bool {
  if other[blowhole] { return other == own }
  every cell: Cell { not (other[cell] and own[cell]) }
}

proof fn same_or_apart(hollows: Cells, waterline: Int, start: Cell, blowhole: Cell) {
  spec other = chamber(hollows, waterline, start)
  spec own = chamber(hollows, waterline, blowhole)
  claim is_same_or_apart(other, own, blowhole)

  spec open = air(hollows, waterline)
  if other[blowhole] { floods_agree(open, start, blowhole) }

  // If they share a cell, each is the flood from that cell.
  prove every cell: Cell {
    if other[cell] and own[cell] { other == own }
  } by {
    floods_agree(open, start, cell)
    floods_agree(open, blowhole, cell)
  }
}
