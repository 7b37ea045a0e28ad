// Chooses what to tell a player who is stuck.
import ./cave { Tide }
import ./chart { is_answer, opposite, true_mark }
import ./deduce {
  Deduction, Shading, has_true_reason, is_forced, next_deduction, shaded, with_wrong_mark,
}
import ./grid { Cell, cells_where, members }
import ./survey { Survey, Trial }

pub type Hint = mistake(Cell) | deduction(Deduction)

// What a player has asked to be shown. It's about the chart as it stands, so a move puts it away.
pub type Aid =
  | inspection(blowhole: Int)
  | nudge(Hint)
  | reasoning(Deduction)
  | acted_out(Deduction)  // A trial has the reason in pencil, so only its sentence is left to show.

// A mistake comes first, since nothing can be deduced from a chart that's wrong. This relies on the
// cave having just one solution.
pub fn find_hint(survey: Survey) -> Hint? {
  claim if result is some(:deduction(found)) { is_forced(survey.cave, survey.chart, found.shading) }
  claim if result is some(:deduction(found)) { has_true_reason(survey.cave, survey.chart, found) }
  claim if result is some(:mistake(cell)) { is_mistake(survey, cell) }
  claim result is some(:mistake(_)) or every cell: Cell { not is_mistake(survey, cell) }

  // The harm that a hint could do is to mislead, or to waste a press. But its move can be made,
  // changes the chart, and neither makes a mistake nor rubs out good work.
  claim if result is some(hint) {
    Shading { cell, mark } = hint.advice()
    truth = true_mark(survey.cave, cell)
    not survey.cave.plan.given[cell]
      and mark != survey.chart[cell]
      and survey.chart[cell] != truth
      and (mark == truth or mark == :unknown)
  }

  wrong = cells_where(
    cell => survey.chart[cell] != :unknown and survey.chart[cell] != true_mark(survey.cave, cell)
  )
  if members(wrong).first() is some(cell) { return :mistake(cell) }

  // With no mistakes, the real cave is a right answer, so whatever is forced is true of it.
  prove is_answer(survey.cave, survey.chart, survey.cave.plan.hollows)
  :deduction(try next_deduction(survey.cave, survey.chart))
}

// The cell is shaded, and not as it is in the real cave.
spec fn is_mistake(survey: Survey, cell: Cell) -> Bool {
  survey.chart[cell] == if survey.cave.plan.hollows[cell] { :rock } else { :hollow }
}

// The move that follows the hint.
pub fn Hint.advice(self) -> Shading {
  match self {
    :mistake(cell) => Shading { cell, mark: :unknown }
    :deduction(found) => found.shading
  }
}

// Pencils a hint's reason into an empty trial.
pub fn act_out(edit survey: Survey, found: Deduction) {
  spec is_apt = (old survey).trial == Trial { ink: old survey.chart }
    and has_true_reason(old survey.cave, old survey.chart, found)
  claim survey.cave == old survey.cave and survey.trial?.ink == (old survey).trial?.ink

  // The ringed cell is the guess, and the chart is the one in which the reason finds its clash.
  claim if is_apt {
    survey.guess() == found.shading.cell
      and survey.chart
        == shaded(with_wrong_mark(old survey.chart, found.shading), found.small_marks)
  }

  // So Rule out would then make the hint's own move.
  claim if is_apt {
    opposite(survey.chart[found.shading.cell]) == found.shading.mark
  }

  survey.shade(found.shading.cell, opposite(found.shading.mark))
  for small_mark in found.small_marks { survey.shade(small_mark.cell, small_mark.mark) }
}

// The tide at which the hint's reason can be seen.
pub fn Hint.tide(self) -> Tide? {
  :deduction(found) = self else return none
  match found.clash {
    :flagged(line) => line.tide
    :joined(_, _, tide) => tide
    :too_deep(budget) => budget.tide
    :cut_off => none
  }
}
