part of budget

// The cells below the ceiling that two sets have in common.
spec fn shared(first: Cells, second: Cells, ceiling: Int) -> Cells {
  claim every cell: Cell {
    result[cell] == (first[cell] and second[cell] and row_of(cell) >= ceiling)
  }

  set_of(cell => first[cell] and second[cell] and row_of(cell) >= ceiling)
}

// Any way to the water has to cross the new layer.
proof fn layer_gains_a_cell(
  whole: Cells,
  open: Cells,
  free: Cells,
  from: Cell,
  ceiling: Int,
  waterline: Int,
) {
  spec wider = widened(free, open, from)

  require leads_to_water(whole, open, from, waterline) and air(wider, waterline) == wider
  require free[from] and every cell: Cell {
    if open[cell] and row_of(cell) < ceiling { free[cell] }
  }

  claim size_of(shared(whole, free, ceiling)) < size_of(shared(whole, wider, ceiling))

  flood_is_closed(free, from)
  if every cell: Cell {
    if whole[cell] and wider[cell] { free[cell] }
  } {
    stays_inside(whole, flood(free, from), from)
  } else {
    prove every cell: Cell {
      if whole[cell] and wider[cell] and not free[cell] {
        size_of(shared(whole, free, ceiling)) < size_of(shared(whole, wider, ceiling))
      }
    } by {
      part_is_smaller(shared(whole, free, ceiling), shared(whole, wider, ceiling), cell)
    }
  }
}

// A chamber that never touched the water would be cut off from the sea.
proof fn chamber_meets_water(hollows: Cells, sea: Cell, from: Cell, waterline: Int) {
  spec whole = chamber(hollows, waterline, from)

  require all_reach_sea(hollows, sea) and row_of(sea) >= waterline and whole[from]

  claim reaches_water(hollows, waterline, from)

  flood_is_closed(air(hollows, waterline), from)
  if not reaches_water(hollows, waterline, from) {
    stays_inside(hollows, set_of(cell => not whole[cell]), sea)
  }
}

proof fn chamber_leads_to_water(hollows: Cells, open: Cells, from: Cell, waterline: Int) {
  spec whole = chamber(hollows, waterline, from)

  require reaches_water(hollows, waterline, from) and is_within(hollows, open) and whole[from]

  claim leads_to_water(whole, open, from, waterline)

  flood_is_closed(air(hollows, waterline), from)
  stays_inside(air(hollows, waterline), flood(whole, from), from)
}

// Some cell of `whole` has a chamber of this size when the water is up to the ceiling.
spec fn is_size_within(hollows: Cells, whole: Cells, ceiling: Int, size: Int) -> Bool {
  any cell: Cell {
    whole[cell] and size_of(chamber(hollows, ceiling, cell)) == size
  }
}

// The cells of `whole` whose chambers have one of these sizes when the water is up to the ceiling.
spec fn with_sizes(hollows: Cells, whole: Cells, ceiling: Int, sizes: [Int]) -> Cells {
  claim every cell: Cell {
    result[cell]
      == (air(whole, ceiling)[cell] and sizes.has(size_of(chamber(hollows, ceiling, cell))))
  }

  set_of(cell => air(whole, ceiling)[cell] and sizes.has(size_of(chamber(hollows, ceiling, cell))))
}

// Chambers of different sizes have no cell in common, so their sizes add up.
proof fn sizes_fit(hollows: Cells, from: Cell, ceiling: Int, waterline: Int, sizes: [Int]) {
  spec whole = chamber(hollows, waterline, from)
  spec covered = with_sizes(hollows, whole, ceiling, sizes)

  require ceiling <= waterline
  require every later in 0..sizes.size {
    every earlier in 0..later { sizes[earlier] != sizes[later] }
  }

  require every size in sizes { is_size_within(hollows, whole, ceiling, size) }

  claim sizes.sum() <= size_of(covered) <= size_of(air(whole, ceiling))

  decreases sizes.size

  last = sizes.last() else return
  rest = sizes[..sizes.size - 1]
  sizes_fit(hollows, from, ceiling, waterline, rest)
  prove every cell: Cell {
    if whole[cell] and size_of(chamber(hollows, ceiling, cell)) == last {
      sizes.sum() <= size_of(covered)
    }
  } by {
    higher_chamber_is_within(hollows, from, cell, ceiling, waterline)
    parts_add_up(
      with_sizes(hollows, whole, ceiling, rest),
      chamber(hollows, ceiling, cell),
      covered,
    )
  }
}

proof fn higher_chamber_is_within(
  hollows: Cells,
  from: Cell,
  cell: Cell,
  ceiling: Int,
  waterline: Int,
) {
  spec upper = chamber(hollows, ceiling, cell)

  require ceiling <= waterline and chamber(hollows, waterline, from)[cell]

  claim is_within(upper, air(chamber(hollows, waterline, from), ceiling))
  claim every other: Cell {
    if upper[other] { chamber(hollows, ceiling, other) == upper }
  }

  more_open_connects(air(hollows, ceiling), air(hollows, waterline), cell)
  prove every other: Cell {
    if upper[other] { chamber(hollows, ceiling, other) == upper }
  } by {
    floods_agree(air(hollows, ceiling), cell, other)
  }
}
