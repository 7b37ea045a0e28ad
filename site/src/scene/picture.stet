// All that the scene needs to know of the game.
import ../rules/cave { Cave, Tide, air, chamber }
import ../rules/chambers { Chamber }
import ../rules/chart { Chart, Mark, possible }
import ../rules/deduce { Shading }
import ../rules/flood { connects }
import ../rules/grid { Cell, Cells, cell_count, members }
import ../rules/hint { Aid }
import ../rules/report { Report }

pub data Picture {
  cave: Cave,
  chart: Chart,
  pencil: Cells,
  guess: Cell?,
  tide: Tide,
  chambers: List<List<Chamber>>,  // There's a list for each tide, from low to high.
  report: Report,
  aid: Aid?,
  is_won: Bool,
}

pub type Symbol = pencil | guess | cut_off | ring | small_mark(Mark) | bubble(blowhole: Int)

// A symbol that's drawn over a cell, to warn or help the player.
pub data Note { cell: Cell, symbol: Symbol }

// The canvas paints just these, and the cells' labels tell of just these, in this order.
pub fn Picture.notes(self) -> List<Note> {
  claim every note: Note { result.has(note) == @shows(note) }

  var notes = members(@pencil).map(cell => Note { cell, symbol: :pencil })
  if @guess is some(cell) { notes.push(Note { cell, symbol: :guess }) }
  notes.append(members(@report.cut_off).map(cell => Note { cell, symbol: :cut_off }))
  match @aid else return notes {
    :inspection(blowhole) =>
      notes.append(@prospects(blowhole).map(cell => Note { cell, symbol: :bubble(blowhole) }))
    :nudge(hint) => notes.push(Note { cell: hint.advice().cell, symbol: :ring })
    :reasoning(found) => {
      notes.push(Note { cell: found.shading.cell, symbol: :ring })
      notes.append(found.small_marks.map(it => Note {
        cell: it.cell,
        symbol: :small_mark(it.mark),
      }))
    }
    :acted_out(_) => {}
  }

  notes
}

spec fn Picture.shows(self, note: Note) -> Bool {
  match note.symbol {
    :pencil => @pencil[note.cell]
    :guess => @guess == note.cell
    :cut_off => @report.cut_off[note.cell]
    :ring => (@aid is some(:nudge(hint)) and hint.advice().cell == note.cell)
      or (@aid is some(:reasoning(found)) and found.shading.cell == note.cell)
    :small_mark(mark) =>
      @aid is some(:reasoning(found)) and found.small_marks.has(Shading { cell: note.cell, mark })
    :bubble(blowhole) => @aid == some(:inspection(blowhole)) and @prospects(blowhole).has(note.cell)
  }
}

pub fn Picture.waterline(self) -> F64 { F64(@cave.waterline(@tide)) }

// This is 1 for each cell that's under paper, and 0 for the rest.
pub fn Picture.covers(self) -> [F64; cell_count] {
  var covers = [0.0; cell_count]
  for cell, mark in @chart {
    if mark == :unknown { covers[cell] = 1.0 }
  }

  covers
}

// The unknown cells that might still be part of a blowhole's chamber.
fn Picture.prospects(self, blowhole: Int) -> List<Cell> {
  spec open = air(possible(@chart), @cave.waterline(@tide))
  claim every cell: Cell {
    result.has(cell)
      == (@chart[cell] == :unknown and connects(open, @cave.blowholes[blowhole].cell, cell))
  }

  reach = chamber(possible(@chart), @cave.waterline(@tide), @cave.blowholes[blowhole].cell)
  members(reach).filter(cell => @chart[cell] == :unknown)
}

// The highest tide that the water has reached. While it's on its way, chambers stay whole until it
// has risen far enough to part them.
pub fn Picture.tide_at(self, level: F64) -> Tide {
  Tide.all.last_where(tide => level < F64(@cave.waterline(tide)) + 0.12) else :low
}
