// Works a cave out a cell at a time, as a person would: a cell must be rock if a hollow there would
// lead to a clash, and the other way about.
import ./cave { Cave }
import ./chart { Chart, Mark, blank_chart, could_become, is_answer, opposite, true_mark }
import ./clash { Clash, find_clash, is_true_clash }
import ./grid { Cell, Cells, around, cells_where, distance, members, row_of }

// A supposition that forces no more cells than this is easy enough to stop looking.
const short_chain = 3

// A supposition is only followed this many cells away, which is as far as a person would look.
const farthest_small_mark = 4

pub data Shading { cell: Cell, mark: Mark }

// The opposite of `shading` would force `small_marks`, if there are any, and then meet `clash`.
pub data Deduction { shading: Shading, small_marks: List<Shading> = [], clash: Clash }

// Every right answer that agrees with the chart has this cell shaded this way.
pub spec fn is_forced(cave: Cave, chart: Chart, shading: Shading) -> Bool {
  shading.mark != :unknown and every answer: Cells {
    if is_answer(cave, chart, answer) { answer[shading.cell] == (shading.mark == :hollow) }
  }
}

// The reason holds as a player reads it. With the wrong mark in the ringed cell, each small mark is
// forced, and with those in too, the clash is there to be counted.
pub spec fn has_true_reason(cave: Cave, chart: Chart, found: Deduction) -> Bool {
  supposed = with_wrong_mark(chart, found.shading)
  is_new(chart, found.shading)
    and are_in_order(found.small_marks)
    and (every small_mark in found.small_marks { is_forced_at_once(cave, supposed, small_mark) })
    and is_true_clash(cave, shaded(supposed, found.small_marks), found.clash)
}

// The other mark would clash. `is_forced` wouldn't do for a small mark, since anything is forced on
// a chart that has no right answer.
spec fn is_forced_at_once(cave: Cave, chart: Chart, small_mark: Shading) -> Bool {
  opaque

  is_new(chart, small_mark)
    and find_clash(cave, with_wrong_mark(chart, small_mark), row_of(small_mark.cell)) is not none
}

// They're in the grid's order, so no two are for the same cell.
spec fn are_in_order(shadings: [Shading]) -> Bool {
  every later in 0..shadings.size {
    every earlier in 0..later { shadings[earlier].cell < shadings[later].cell }
  }
}

// It shades a cell that's unknown.
spec fn is_new(chart: Chart, shading: Shading) -> Bool {
  chart[shading.cell] == :unknown and shading.mark != :unknown
}

pub spec fn with_wrong_mark(chart: Chart, shading: Shading) -> Chart {
  var changed = chart
  changed[shading.cell] = if shading.mark == :rock { :hollow } else { :rock }
  changed
}

// The easiest thing to be learned from a chart that has no mistakes.
pub fn next_deduction(cave: Cave, chart: Chart) -> Deduction? {
  claim if result is some(found) { is_forced(cave, chart, found.shading) }
  claim if result is some(found) { has_true_reason(cave, chart, found) }

  direct = direct_deductions(cave, chart)
  if not direct.is_empty() { return direct.min_by(found => difficulty(found.clash)) }

  // Supposing is slow, so it's only tried beside the hollows, where it's likely to bite.
  var supposed = List<Deduction>()
  for cell in unknown_cells(chart) {
    invariant every found in supposed { has_true_reason(cave, chart, found) }

    if not around(cell).any(next => chart[next] == :hollow) { continue }
    found = suppose(cave, chart, cell) else continue
    if found.small_marks.size <= short_chain { return found }
    supposed.push(found)
  }

  supposed.min_by(found => found.small_marks.size)
}

// Small numbers are easier to count, so higher tides come first.
fn difficulty(clash: Clash) -> Int {
  match clash {
    :flagged(line) => 2 - Int(line.tide)
    :joined(_, _, tide) => 2 - Int(tide)
    :cut_off => 2
    :too_deep(budget) => 2 * (2 - Int(budget.tide)) + 1
  }
}

pub fn unknown_cells(chart: Chart) -> List<Cell> {
  members(cells_where(cell => chart[cell] == :unknown))
}

// Every cell that clashes at once if it's shaded one way.
pub fn direct_deductions(cave: Cave, chart: Chart) -> List<Deduction> {
  claim every found in result { is_forced(cave, chart, found.shading) }
  claim every found in result { has_true_reason(cave, chart, found) }

  deductions_among(cave, chart, unknown_cells(chart))
}

fn deductions_among(cave: Cave, chart: Chart, cells: [Cell]) -> List<Deduction> {
  proved require every cell in cells { chart[cell] == :unknown }
  proved require every later in 0..cells.size {
    every earlier in 0..later { cells[earlier] < cells[later] }
  }

  claim every found in result { is_forced(cave, chart, found.shading) }
  claim every found in result { has_true_reason(cave, chart, found) }
  claim every found in result { is_forced_at_once(cave, chart, found.shading) }
  claim are_in_order(result.map(found => found.shading))

  var deductions = List<Deduction>()
  for at, cell in cells {
    invariant every found in deductions { cells[..at].has(found.shading.cell) }

    if (try_mark(cave, chart, cell, :rock) else try_mark(cave, chart, cell, :hollow))
        is some(found) {
      deductions.push(found)
    }
  }

  deductions
}

// Deduces this mark if the opposite one clashes.
fn try_mark(cave: Cave, chart: Chart, cell: Cell, mark: Mark) -> Deduction? {
  proved require is_new(chart, Shading { cell, mark })
  claim if result is some(found) { is_forced(cave, chart, found.shading) }
  claim if result is some(found) {
    found.shading == Shading { cell, mark }
      and has_true_reason(cave, chart, found)
      and is_forced_at_once(cave, chart, found.shading)
  }

  supposed = shaded(chart, [Shading { cell, mark: opposite(mark) }])
  Deduction {
    shading: Shading { cell, mark },
    clash: try find_clash(cave, supposed, changed_row: row_of(cell)),
  }
}

// Shades a cell wrongly, adds what follows directly from that, and looks for a clash. Peeking at
// the real cave only saves time, since the right mark could never lead to one.
fn suppose(cave: Cave, chart: Chart, cell: Cell) -> Deduction? {
  proved require chart[cell] == :unknown
  claim if result is some(found) { is_forced(cave, chart, found.shading) }
  claim if result is some(found) { has_true_reason(cave, chart, found) }

  mark = true_mark(cave, cell)
  supposed = shaded(chart, [Shading { cell, mark: opposite(mark) }])
  nearby = unknown_cells(supposed).filter(other => distance(cell, other) <= farthest_small_mark)
  var small_marks = deductions_among(cave, supposed, nearby).map(found => found.shading)
  var clash = try find_clash(cave, shaded(supposed, small_marks))
  prove is_forced(cave, chart, Shading { cell, mark })

  // The player is only shown the small marks that matter.
  prove supposed == with_wrong_mark(chart, Shading { cell, mark })
  for at in reverse 0..small_marks.size {
    // The clash is found afresh whenever a mark is dropped, since its numbers may change.
    invariant is_true_clash(cave, shaded(supposed, small_marks), clash)

    fewer = small_marks[..at] + small_marks[at + 1..]
    clash = find_clash(cave, shaded(supposed, fewer)) else continue
    small_marks = fewer
  }

  Deduction { shading: Shading { cell, mark }, small_marks, clash }
}

pub fn shaded(chart: Chart, shadings: [Shading]) -> Chart {
  claim every cell: Cell {
    result[cell] == chart[cell]
      or any shading in shadings { shading == Shading { cell, mark: result[cell] } }
  }

  // Each mark is made, unless a later one is for the same cell.
  claim every at, shading in shadings {
    result[shading.cell] == shading.mark
      or any later in at + 1..shadings.size { shadings[later].cell == shading.cell }
  }

  var changed = chart
  for shading in shadings { changed[shading.cell] = shading.mark }
  changed
}

// Shades all that can be deduced from a blank chart, and counts the suppositions that it took. If
// no cell is left unknown, the cave has no other answer.
pub fn work_out(cave: Cave) -> (Chart, Int) {
  claim every answer: Cells {
    if is_answer(cave, blank_chart(cave), answer) { could_become(result.0, answer) }
  }

  var chart = blank_chart(cave), suppositions = 0
  loop {
    var found = direct_deductions(cave, chart)
    if found.is_empty() {
      found.push(next_deduction(cave, chart) else return (chart, suppositions))
      suppositions += 1
    }

    chart = shaded(chart, found.map(deduction => deduction.shading))
  }
}
