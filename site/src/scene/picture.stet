// All that the scene needs to know of the game.
import ../rules/cave { Cave, Tide, chamber }
import ../rules/chambers { Chamber }
import ../rules/chart { Chart, possible }
import ../rules/grid { Cell, members }
import ../rules/hint { Aid }
import ../rules/report { Report }

pub data Picture {
  cave: Cave,
  chart: Chart,
  tide: Tide,
  chambers: List<Chamber>,
  report: Report,
  aid: Aid?,
}

// The unknown cells that might still be part of a blowhole's chamber.
pub fn Picture.prospects(self, blowhole: Int) -> List<Cell> {
  reach = chamber(possible(@chart), @cave.waterline(@tide), @cave.blowholes[blowhole].cell)
  members(reach).filter(cell => @chart[cell] == :unknown)
}
