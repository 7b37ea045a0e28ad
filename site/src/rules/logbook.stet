// What's kept between visits. It may have been edited by hand, so nothing in it is trusted.
import json { Json }
import ./atlas { Entry }
import ./chart { Chart, Mark, blank_chart, is_solved }
import ./grid { Cell, cell_count }
import ./survey { Survey }

// Caves go by their names. A chart has a character for each cell that the player can shade.
pub data Logbook {
  open_cave: Text = "",
  charts: Map<Text, Text> = Map(),  // These have only the ink.
  charted: List<Text> = [],

  // A trial is text too. It's read as any JSON, so that a spoiled one can't take the ink with it.
  trials: Map<Text, json.Tree> = Map(),
}

Logbook is Json

pub type Standing = untouched | begun | charted

// A cave that has once been solved stays charted, even while it's being played again.
pub fn Logbook.write(edit self, name: Str, survey: Survey) {
  claim every other: Text {
    @charted.has(other)
      == ((old @charted).has(other) or (other == name and is_solved(survey.cave, survey.ink())))
  }

  claim every other: Text {
    other == name
      or (@charts.get(other) == (old @charts).get(other)
        and @trial_text(other) == (old self).trial_text(other))
  }

  claim @open_cave == old @open_cave
  claim @has_ink(name, survey) and @has_trial(name, survey)

  if survey.ink() == blank_chart(survey.cave) {
    _ = @charts.swap_remove(name)
  } else {
    @charts[name] = spelled(survey)
  }

  if survey.trial is none {
    _ = @trials.swap_remove(name)
  } else {
    @trials[name] = :text(spelled_trial(survey))
  }

  if is_solved(survey.cave, survey.ink()) and not @charted.has(name) { @charted.push(name) }
}

// A trial that doesn't fit is dropped, and the ink stays.
pub fn Logbook.survey_of(self, entry: Entry) -> Survey {
  claim result.cave == entry.cave
  claim result.trial is none or is_unsolved(result)

  // The ink comes back as it was written, whatever has become of the trial.
  claim every written: Survey {
    if written.cave == entry.cave and @has_ink(entry.name, written) {
      result.ink() == written.ink()
    }
  }

  claim every written: Survey {
    if written.cave == entry.cave
        and @has_ink(entry.name, written)
        and @has_trial(entry.name, written)
        and (written.trial is none or is_unsolved(written)) {
      result == written
    }
  }

  inked = @ink_of(entry)
  symbols = @trial_text(entry.name) else return inked
  tried = with_trial(inked, symbols)

  // Whatever couldn't be pencilled, such as a second guess or a mark over ink, is missed here.
  if spelled_trial(tried) == symbols and is_unsolved(tried) { tried } else { inked }
}

// A trial can't begin in a solved cave, and ends when it solves one.
fn is_unsolved(survey: Survey) -> Bool {
  not is_solved(survey.cave, survey.ink()) and not is_solved(survey.cave, survey.chart)
}

// A chart that doesn't fit its cave is left blank.
fn Logbook.ink_of(self, entry: Entry) -> Survey {
  claim result.cave == entry.cave and result.trial is none
  claim every written: Survey {
    if written.cave == entry.cave and @has_ink(entry.name, written) {
      result.chart == written.ink()
    }
  }

  var survey = Survey(entry.cave)
  cells = entry.cave.free_cells()
  if @charts.get(entry.name) is some(symbols) and symbols.size == cells.size {
    for at, cell in cells {
      invariant survey.cave == entry.cave and survey.trial is none
      invariant every done in 0..at {
        every mark: Mark {
          if symbol(mark) == symbols[done] { survey.chart[cells[done]] == mark }
        }
      }

      survey.shade(cell, read_symbol(symbols[at]))
    }
  }

  survey
}

fn Logbook.trial_text(self, name: Str) -> Str? {
  some(:text(symbols)) = @trials.get(name) else return none
  symbols
}

// Begins a trial, and pencils what it can of the symbols.
fn with_trial(inked: Survey, symbols: Str) -> Survey {
  claim result.cave == inked.cave and result.ink() == inked.ink()
  claim every written: Survey {
    if written.cave == inked.cave
        and written.trial?.ink == inked.ink()
        and spells_trial(symbols, written) {
      result == written
    }
  }

  cells = inked.cave.free_cells()
  if symbols.size != cells.size { return inked }
  var pencil = [Mark.unknown; cell_count], guess: Cell? = none
  for at, cell in cells {
    invariant if guess is some(found) {
      any done in 0..at { cells[done] == found and marks_guess(symbols[done]) }
    } else {
      every done in 0..at { not marks_guess(symbols[done]) }
    }

    is_guess = marks_guess(symbols[at])
    pencil[cell] = read_symbol(symbols[at], is_guess)
    if is_guess { guess = cell }
  }

  inked.resumed(pencil, guess)
}

// These two are what `write` leaves and `survey_of` reads, so a chart comes back as it was written.
spec fn Logbook.has_ink(self, name: Str, survey: Survey) -> Bool {
  symbols = @charts.get(name) else return survey.ink() == blank_chart(survey.cave)
  spells(symbols, survey)
}

spec fn Logbook.has_trial(self, name: Str, survey: Survey) -> Bool {
  symbols = @trial_text(name) else return survey.trial is none
  survey.trial is not none and spells_trial(symbols, survey)
}

// A trial only counts if it fits, and has some pencil.
pub fn Logbook.standing(self, entry: Entry) -> Standing {
  if @charted.has(entry.name) { return :charted }
  if @charts.has(entry.name) or not @survey_of(entry).is_blank() { :begun } else { :untouched }
}

// The first cave after this one that's yet to be charted, going round to the start if need be.
pub fn Logbook.next_after(self, cave_index: Int, entries: [Entry]) -> Int? {
  for step in 1..entries.size {
    next = (cave_index + step) % entries.size
    if not @charted.has(entries[next].name) { return next }
  }

  none
}

fn spelled(survey: Survey) -> Text {
  claim spells(result, survey)

  var symbols = ""
  ink = survey.ink()
  for cell in survey.cave.free_cells() { symbols.push(symbol(ink[cell])) }
  symbols
}

spec fn spells(symbols: Str, survey: Survey) -> Bool {
  cells = survey.cave.free_cells()
  symbols.size == cells.size
    and every at, cell in cells { symbols[at] == symbol(survey.ink()[cell]) }
}

fn spelled_trial(survey: Survey) -> Text {
  claim spells_trial(result, survey)

  var symbols = ""
  for cell in survey.cave.free_cells() { symbols.push(trial_symbol(survey, cell)) }
  symbols
}

spec fn spells_trial(symbols: Str, survey: Survey) -> Bool {
  cells = survey.cave.free_cells()
  symbols.size == cells.size
    and every at, cell in cells { symbols[at] == trial_symbol(survey, cell) }
}

fn trial_symbol(survey: Survey, cell: Cell) -> u8 {
  mark = if survey.is_pencilled(cell) { survey.chart[cell] } else { Mark.unknown }
  symbol(mark, survey.guess() == cell)
}

// Ink and pencil share their symbols, and only the guess has its own.
table symbol(mark: Mark, is_guess: Bool = false) -> u8 {
  :unknown | _     => '?'
  :rock    | false => '#'
  :hollow  | false => '.'
  :rock    | true  => 'R'
  :hollow  | true  => 'H'
}

// The mark that has this symbol. If none has, the cell is left unknown.
fn read_symbol(written: u8, is_guess: Bool = false) -> Mark {
  Mark.all.first_where(mark => symbol(mark, is_guess) == written) else :unknown
}

fn marks_guess(written: u8) -> Bool { read_symbol(written, is_guess: true) != :unknown }
