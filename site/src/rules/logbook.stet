// What's kept between visits. It may have been edited by hand, so nothing in it is trusted.
import json { Json }
import ./atlas { Entry }
import ./chart { Mark, is_solved }
import ./grid { Cell, cells_where, members }
import ./survey { Survey }

// Caves go by their names. A chart has a character for each cell that the player can shade.
pub data Logbook { open_cave: Text = "", charts: Map<Text, Text> = Map(), charted: List<Text> = [] }
Logbook is Json

pub type Standing = untouched | begun | charted

// A cave that has once been solved stays charted, even while it's being played again.
pub fn Logbook.write(edit self, name: Str, survey: Survey) {
  if survey == Survey(survey.cave) {
    _ = @charts.swap_remove(name)
  } else {
    @charts[name] = free_cells(survey).map(cell => symbol(survey.chart[cell])).join("")
  }

  if is_solved(survey.cave, survey.chart) and not @charted.has(name) { @charted.push(name) }
}

// A chart that doesn't fit its cave is left blank.
pub fn Logbook.survey_of(self, entry: Entry) -> Survey {
  var survey = Survey(entry.cave)
  cells = free_cells(survey)
  if @charts.get(entry.name) is some(symbols) and symbols.size == cells.size {
    for at, cell in cells {
      mark = Mark.all.first_where(mark => symbol(mark)[0] == symbols[at]) else :unknown
      survey.shade(cell, mark)
    }
  }

  survey
}

pub fn Logbook.standing(self, name: Str) -> Standing {
  if @charted.has(name) { :charted } else if @charts.has(name) { :begun } else { :untouched }
}

// The first cave after this one that's yet to be charted, going round to the start if need be.
pub fn Logbook.next_after(self, level: Int, entries: [Entry]) -> Int? {
  for step in 1..entries.size {
    next = (level + step) % entries.size
    if not @charted.has(entries[next].name) { return next }
  }

  none
}

fn free_cells(survey: Survey) -> List<Cell> {
  members(cells_where(cell => not survey.cave.plan.shown[cell]))
}

table symbol(mark: Mark) -> Str {
  :unknown => "?"
  :rock    => "#"
  :hollow  => "."
}
