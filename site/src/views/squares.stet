import ../rules/grid { Cell, column_of, row_of }

// An SVG path that has a unit square for each cell.
pub fn squares(cells: [Cell]) -> Text {
  cells.map(cell => "M{column_of(cell)} {row_of(cell)}h1v1h-1z").join("")
}
