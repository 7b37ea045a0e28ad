// Works a cave out a cell at a time, as a person would: a cell must be rock if a hollow there would
// lead to a clash, and the other way about.
import ./cave { Cave }
import ./chart { Chart, Mark, true_mark }
import ./clash { Clash, find_clash }
import ./grid { Cell, around, cells_where, members }

pub data Shading { cell: Cell, mark: Mark }

// The opposite of `shading` would force the cells in `forces`, if any, and then meet `clash`.
pub data Deduction { shading: Shading, forces: List<Shading> = [], clash: Clash }

pub table opposite(mark: Mark) -> Mark {
  :rock    => :hollow
  :hollow  => :rock
  :unknown => :unknown
}

// The easiest thing to be learned from a chart that has no mistakes.
pub fn next_deduction(cave: Cave, chart: Chart) -> Deduction? {
  direct = direct_deductions(cave, chart)
  if not direct.is_empty() { return direct.min_by(found => difficulty(found.clash)) }

  // Supposing is slow, so it's only tried beside the hollows, where it's likely to bite.
  unknown_cells(chart)
    .filter(cell => around(cell).any(next => chart[next] == :hollow))
    .filter_map(cell => suppose(cave, chart, cell))
    .min_by(found => found.forces.size)
}

// Small numbers are easier to count, so higher tides come first.
fn difficulty(clash: Clash) -> Int {
  match clash {
    :flagged(line) => 2 - Int(line.tide)
    :joined(_, _, tide) => 2 - Int(tide)
    :stranded => 2
    :too_deep(budget) => 2 * (2 - Int(budget.tide)) + 1
  }
}

pub fn unknown_cells(chart: Chart) -> List<Cell> {
  members(cells_where(cell => chart[cell] == :unknown))
}

// Every cell that clashes at once if it's shaded one way.
pub fn direct_deductions(cave: Cave, chart: Chart) -> List<Deduction> {
  unknown_cells(chart).filter_map(cell => {
    for mark in [Mark.rock, Mark.hollow] {
      clash =
        find_clash(cave, shaded(chart, [Shading { cell, mark: opposite(mark) }])) else continue
      return Deduction { shading: Shading { cell, mark }, clash }
    }

    none
  })
}

// Shades a cell wrongly, adds what follows directly from that, and looks for a clash. Peeking at
// the real cave only saves time, since the right mark could never lead to one.
fn suppose(cave: Cave, chart: Chart, cell: Cell) -> Deduction? {
  mark = true_mark(cave, cell)
  supposed = shaded(chart, [Shading { cell, mark: opposite(mark) }])
  var forces = direct_deductions(cave, supposed).map(found => found.shading)
  var clash = try find_clash(cave, shaded(supposed, forces))

  // The player is only shown the forced cells that matter.
  for at in reverse 0..forces.size {
    fewer = forces[..at] + forces[at + 1..]
    clash = find_clash(cave, shaded(supposed, fewer)) else continue
    forces = fewer
  }

  Deduction { shading: Shading { cell, mark }, forces, clash }
}

pub fn shaded(take chart: Chart, shadings: [Shading]) -> Chart {
  for shading in shadings { chart[shading.cell] = shading.mark }
  chart
}
