part of drawing

// The drawing is read down each column in turn, and has got as far as this column and row.
spec fn is_read_up_to(drawing: [Str], plan: Plan, column: Int, row: Int) -> Bool {
  (every cell: Cell {
    is_read = column_of(cell) < column or (column_of(cell) == column and row_of(cell) < row)
    symbol = if is_read { symbol_at(drawing, cell) } else { ' ' }
    symbol is ' ' | '#' | '@' | '.' | '*' | '^'
      and plan.cliff[cell] == (symbol != ' ')
      and (row_of(cell) >= drawing.size or plan.hollows[cell] == (symbol is '.' | '*' | '^'))
      and plan.given[cell] == (row_of(cell) == drawing.size - 1 or symbol is ' ' | '@' | '*' | '^')
      and plan.blowholes.has(cell) == (symbol == '^')
  })
    and every later in 0..plan.blowholes.size {
      every earlier in 0..later {
        (a, b) = (plan.blowholes[earlier], plan.blowholes[later])
        column_of(a) < column_of(b) or (column_of(a) == column_of(b) and row_of(a) < row_of(b))
      }
    }
}

// The plan has kept its measurements, and the sea under it is this wide so far.
spec fn has_frame(plan: Plan, empty: Plan, sea_width: Int) -> Bool {
  foot = empty.waterlines.low
  (plan.width, plan.waterlines, plan.sea) == (empty.width, empty.waterlines, empty.sea)
    and every cell: Cell {
      row_of(cell) <= foot
        or plan.hollows[cell] == (row_of(cell) == foot + 1 and column_of(cell) < sea_width)
    }
}
