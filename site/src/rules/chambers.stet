// Sorts a chart's air into the chambers that its blowholes breathe through.
import ./cave { Cave, Tide, chamber }
import ./chart { Chart, settled }
import ./grid { Cells }

// `blowholes` has positions in the cave's list, and has several if they share the air.
pub data Chamber { cells: Cells, blowholes: List<Int> }

pub fn chambers(cave: Cave, chart: Chart, tide: Tide) -> List<Chamber> {
  hollows = settled(chart)
  var found = List<Chamber>()
  for index, blowhole in cave.blowholes {
    if found.find_where(known => known.cells[blowhole.cell]) is some(at) {
      found[at].blowholes.push(index)
    } else {
      cells = chamber(hollows, cave.waterline(tide), blowhole.cell)
      found.push(Chamber { cells, blowholes: [index] })
    }
  }

  found
}
