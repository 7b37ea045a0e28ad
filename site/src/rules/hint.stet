// Chooses what to tell a player who is stuck.
import ./cave { Tide }
import ./chart { true_mark }
import ./deduce { Deduction, Shading, is_forced, next_deduction }
import ./grid { Cell, cells_where, members }
import ./survey { Survey }

pub type Hint = mistake(Cell) | deduction(Deduction)

// What a player has asked to be shown. It's about the chart as it stands, so a move puts it away.
pub type Aid = inspection(blowhole: Int) | nudge(Hint) | reasoning(Deduction)

// A mistake comes first, since nothing can be deduced from a chart that's wrong. This relies on the
// cave having just one solution.
pub fn find_hint(survey: Survey) -> Hint? {
  claim if result is some(:deduction(found)) { is_forced(survey.cave, survey.chart, found.shading) }

  wrong = cells_where(
    cell => survey.chart[cell] != :unknown and survey.chart[cell] != true_mark(survey.cave, cell)
  )
  if members(wrong).first() is some(cell) { return :mistake(cell) }
  :deduction(try next_deduction(survey.cave, survey.chart))
}

// The move that follows the hint.
pub fn Hint.advice(self) -> Shading {
  match self {
    :mistake(cell) => Shading { cell, mark: :unknown }
    :deduction(found) => found.shading
  }
}

// The tide at which the hint's reason can be seen.
pub fn Hint.tide(self) -> Tide? {
  :deduction(found) = self else return none
  match found.clash {
    :flagged(line) => line.tide
    :joined(_, _, tide) => tide
    :too_deep(budget) => budget.tide
    :stranded => none
  }
}
