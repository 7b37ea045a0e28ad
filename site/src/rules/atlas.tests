import ../blowholes { Badge }
import ./chart { is_solved, settled }
import ./deduce { unknown_cells, work_out }
import ./grid { column_of }

// With the claim on `work_out`, this shows that each cave has just one answer.
test "every cell of every cave can be deduced, and only the far cliffs need suppositions" {
  set_time_limit(180s)
  entry = atlas[each(0..atlas.size)]
  (chart, suppositions) = work_out(entry.cave)
  expect unknown_cells(chart).is_empty() and settled(chart) == entry.cave.plan.hollows
  expect is_solved(entry.cave, chart)
  expect (suppositions > 0) == (entry.coast == :far_cliffs)
}

test "every cave has a cell to shade" {
  for entry in atlas { expect entry.cave.plan.given.has(false) }
}

test "every cave has its own name, and room for its signs" {
  expect Set.of(atlas.map(entry => entry.name)).size == atlas.size
  for entry in atlas {
    columns = entry.cave.plan.blowholes.map(column_of)
    expect 2 <= columns.size <= Badge.all.size
    for i in 1..columns.size { expect columns[i] - columns[i - 1] >= 2 }
  }
}
