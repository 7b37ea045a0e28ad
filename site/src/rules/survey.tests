import ./samples { at, surveyed, sample_cave }

fn row_marks(survey: Survey, row: Int) -> Text {
  List
    .filled_by(6, column => match survey.chart[at(column, row)] {
      :unknown => "?"
      :rock => "#"
      :hollow => "."
    })
    .join("")
}

fn sweep(edit survey: Survey, brush: Mark, row: F64, from: F64, to: F64) {
  var stroke = survey.begin_stroke(brush, from, row)
  survey.extend_stroke(edit stroke, to, row)
}

test "a quick stroke shades every cell on its way, but for those that are given" {
  var survey = Survey(sample_cave())
  sweep(edit survey, :hollow, 2.5, 1.5, 5.5)
  expect row_marks(survey, 2) == "?..#.."
}

test "a stroke over paper leaves earlier marks alone" {
  var survey = Survey(sample_cave())
  survey.shade(at(2, 3), :rock)
  sweep(edit survey, :hollow, 3.5, 0.5, 4.5)
  expect row_marks(survey, 3) == "..#..?"
}

test "a stroke that begins on the brush's mark rubs out just that mark" {
  var survey = Survey(sample_cave())
  sweep(edit survey, :hollow, 3.5, 0.5, 5.5)
  survey.shade(at(2, 3), :rock)
  sweep(edit survey, :hollow, 3.5, 1.5, 4.5)
  expect row_marks(survey, 3) == ".?#??."
}

test "a stroke can begin on a blowhole, and run off the edge" {
  var survey = Survey(sample_cave())
  sweep(edit survey, :hollow, 0.5, 2.5, -40.0)
  expect row_marks(survey, 0) == "...???"
}

test "in a trial, a stroke treats ink as it treats what's given" {
  var survey = surveyed(sample_cave(), ["", "", "", ".?#"])
  survey.begin_trial()
  sweep(edit survey, :hollow, 3.5, 0.5, 4.5)
  expect row_marks(survey, 3) == "..#..?" and survey.guess() == at(1, 3)
  sweep(edit survey, :hollow, 3.5, 3.5, 0.5)
  expect row_marks(survey, 3) == ".?#?.?" and survey.guess() is none
}

test "the guess is the first cell that a stroke meets, whichever way it goes" {
  var survey = Survey(sample_cave())
  survey.begin_trial()
  sweep(edit survey, :rock, 3.5, 4.5, 0.5)
  expect survey.guess() == at(4, 3)
}

test "a trial is inked in once it solves the cave, and no other can then begin" {
  var survey = surveyed(sample_cave(), ["???.?.", ".?.??.", "...", "?..."])
  survey.begin_trial()
  for column in [4, 5] {
    expect survey.trial is not none
    before = survey.chart
    survey.shade(at(column, 3), :hollow)
    survey.finish_move(before, false)
  }

  survey.begin_trial()
  expect survey.trial is none and row_marks(survey, 3) == "?....."
}

test "a move is walled just if Auto wall is on, and in a trial the wall is pencil" {
  (has_auto_wall, is_trial) = (each(false, true), each(false, true))
  var survey = Survey(sample_cave())
  if is_trial { survey.begin_trial() }
  before = survey.chart
  survey.shade(at(0, 1), :hollow)
  survey.finish_move(before, has_auto_wall)
  expect row_marks(survey, 1) == if has_auto_wall { ".#????" } else { ".?????" }
  if is_trial { expect survey.ink() == before and survey.guess() == at(0, 1) }
}

type Column = Int where 0 <= it < 6
type Move = shade(Column, Mark) | what_if | end(Ending)

// README.md's rules for trials, written plainly for one row. Unlike a survey, this keeps ink and
// pencil on separate sheets.
data Sheets {
  ink: [Mark; 6] = [Mark.unknown; 6],
  pencil: Map<Int, Mark> = Map(),
  guess: Int? = none,
  is_trying: Bool = false,
}

fn Sheets.play(edit self, move: Move) {
  match move {
    :what_if => @is_trying = true
    :shade(column, mark) if not @is_trying => @ink[column] = mark
    :shade(column, :unknown) => {
      _ = @pencil.swap_remove(column)
      if @guess == column { @guess = none }
    }
    :shade(column, mark) => if @ink[column] == :unknown {
      @pencil[column] = mark
      if @guess is none { @guess = column }
    }
    :end(ending) => {
      if ending == :ink_in {
        for column, mark in @pencil { @ink[column] = mark }
      }

      if ending == :rule_out {
        guess = @guess else return
        @ink[guess] = if @pencil.get(guess) == :rock { :hollow } else { :rock }
      }

      self = Sheets { ink: @ink }
    }
  }
}

test "trials go as they would on two sheets" (rounds: List<(List<(Column, Mark)>, Move)>) {
  var survey = Survey(sample_cave()), sheets = Sheets {}
  for (shadings, last) in rounds {
    // Several cells are shaded for each other move, so that trials are seldom empty.
    for move in shadings.map(((column, mark)) => Move.shade(column, mark)) + [last] {
      sheets.play(move)
      match move {
        :shade(column, mark) => survey.shade(at(column, 3), mark)
        :what_if => survey.begin_trial()
        :end(ending) => survey.end_trial(ending)
      }

      expect (survey.trial is not none) == sheets.is_trying
      expect survey.guess() == sheets.guess.map(column => at(column, 3))
      for column, ink in sheets.ink {
        cell = at(column, 3)
        expect survey.ink()[cell] == ink and survey.is_pencilled(cell) == sheets.pencil.has(column)
        expect survey.chart[cell] == (sheets.pencil.get(column) else ink)
      }
    }
  }
}
