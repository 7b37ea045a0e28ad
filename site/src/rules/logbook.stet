// What's kept between visits. It may have been edited by hand, so nothing in it is trusted.
import json { Json }
import ./atlas { Entry }
import ./cave { Cave }
import ./chart { Mark, blank_chart, is_solved }
import ./grid { Cell, cells_where, members }
import ./survey { Survey }

// Caves go by their names. A chart has a character for each cell that the player can shade.
pub data Logbook { open_cave: Text = "", charts: Map<Text, Text> = Map(), charted: List<Text> = [] }
Logbook is Json

pub type Standing = untouched | begun | charted

// A cave that has once been solved stays charted, even while it's being played again.
pub fn Logbook.write(edit self, name: Str, survey: Survey) {
  claim every other: Text {
    @charted.has(other)
      == ((old @charted).has(other) or (other == name and is_solved(survey.cave, survey.chart)))
  }

  claim every other: Text {
    other == name or @charts.get(other) == (old @charts).get(other)
  }

  claim @open_cave == old @open_cave
  claim @has_chart(name, survey)

  if survey == Survey(survey.cave) {
    _ = @charts.swap_remove(name)
  } else {
    @charts[name] = spelled(survey)
  }

  if is_solved(survey.cave, survey.chart) and not @charted.has(name) { @charted.push(name) }
}

// A chart that doesn't fit its cave is left blank.
pub fn Logbook.survey_of(self, entry: Entry) -> Survey {
  claim result.cave == entry.cave
  claim every written: Survey {
    if written.cave == entry.cave and @has_chart(entry.name, written) { result == written }
  }

  var survey = Survey(entry.cave)
  cells = free_cells(entry.cave)
  if @charts.get(entry.name) is some(symbols) and symbols.size == cells.size {
    for at, cell in cells {
      invariant survey.cave == entry.cave
      invariant every done in 0..at {
        every mark: Mark {
          if symbol(mark) == symbols[done] { survey.chart[cells[done]] == mark }
        }
      }

      mark = Mark.all.first_where(mark => symbol(mark) == symbols[at]) else :unknown
      survey.shade(cell, mark)
    }
  }

  survey
}

// This is what `write` leaves and `survey_of` reads, so a chart comes back as it was written.
spec fn Logbook.has_chart(self, name: Str, survey: Survey) -> Bool {
  symbols = @charts.get(name) else return survey.chart == blank_chart(survey.cave)
  spells(symbols, survey)
}

pub fn Logbook.standing(self, name: Str) -> Standing {
  if @charted.has(name) { :charted } else if @charts.has(name) { :begun } else { :untouched }
}

// The first cave after this one that's yet to be charted, going round to the start if need be.
pub fn Logbook.next_after(self, level: Int, entries: [Entry]) -> Int? {
  for step in 1..entries.size {
    next = (level + step) % entries.size
    if not @charted.has(entries[next].name) { return next }
  }

  none
}

fn spelled(survey: Survey) -> Text {
  claim spells(result, survey)

  var symbols = ""
  for cell in free_cells(survey.cave) { symbols.push(symbol(survey.chart[cell])) }
  symbols
}

spec fn spells(symbols: Str, survey: Survey) -> Bool {
  cells = free_cells(survey.cave)
  symbols.size == cells.size
    and every at, cell in cells { symbols[at] == symbol(survey.chart[cell]) }
}

fn free_cells(cave: Cave) -> List<Cell> { members(cells_where(cell => not cave.plan.shown[cell])) }

table symbol(mark: Mark) -> u8 {
  :unknown => '?'
  :rock    => '#'
  :hollow  => '.'
}
