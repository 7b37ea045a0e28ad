// A cave: the hollows that are really inside the cliff, and what its blowholes read.
import ./flood { connects, flood }
import ./grid {
  Cell, Cells, cell_count, cells_where, column_of, columns, members, row_of, rows, size_of,
}

pub table Tide | title: Str {
  low          | "Low"
  middle       | "Middle"
  high         | "High"
}

pub table higher(tide: Tide) -> Tide? {
  :low    => some(:middle)
  :middle => some(:high)
  :high   => none
}

claim every tide: Tide { higher(tide) == Tide.all.get(Int(tide) + 1) }

// The first flooded row at each tide. Rows count downward, so high tide's is the smallest.
pub data Waterlines { high: Int, middle: Int, low: Int } where 0 < high < middle < low < rows

pub fn Waterlines.at(self, tide: Tide) -> Int {
  match tide {
    :low => @low
    :middle => @middle
    :high => @high
  }
}

// A plan says where everything is, and may break the rules. `Cave.from` checks it.
pub data Plan {
  width: Int,
  waterlines: Waterlines,
  cliff: Cells,    // This leaves out the sky and the open sea.
  hollows: Cells,  // This takes in the open sea, which runs under the cliff.
  given: Cells,    // The player sees these from the start, and can't change them.
  blowholes: List<Cell>,
  sea: Cell,
} where row_of(sea) >= waterlines.low

pub data Reading { low: Int, middle: Int, high: Int }

pub fn Reading.at(self, tide: Tide) -> Int {
  match tide {
    :low => @low
    :middle => @middle
    :high => @high
  }
}

pub data Blowhole { cell: Cell, reading: Reading }

pub type Cave { pub readonly plan: Plan, pub readonly blowholes: List<Blowhole> }
  // Each reading counts exactly the hollow cells that connect to its blowhole above the waterline.
  claim gives_readings(@plan.hollows, @plan.waterlines, @blowholes)
  // Every hollow connects to the sea.
  claim all_reach_sea(@plan.hollows, @plan.sea)
  claim is_playable(@plan)
  // The page finds a blowhole by its position, in either list.
  claim @blowholes.size == @plan.blowholes.size
  claim every index, blowhole in @blowholes { blowhole.cell == @plan.blowholes[index] }

pub spec fn gives_readings(hollows: Cells, waterlines: Waterlines, blowholes: [Blowhole]) -> Bool {
  every blowhole in blowholes {
    every tide: Tide {
      blowhole.reading.at(tide) == size_of(chamber(hollows, waterlines.at(tide), blowhole.cell))
    }
  }
}

pub spec fn all_reach_sea(hollows: Cells, sea: Cell) -> Bool {
  every cell: Cell {
    if hollows[cell] { connects(hollows, sea, cell) }
  }
}

// What the page takes for granted about where things are.
pub spec fn is_playable(plan: Plan) -> Bool {
  has_fixed_surroundings(plan) and has_sound_blowholes(plan)
}

// The player can only shade the cliff, on the board and above its foot. No air passes through the
// sky, and the sea is open.
pub spec fn has_fixed_surroundings(plan: Plan) -> Bool {
  0 < plan.width <= columns and plan.hollows[plan.sea] and every cell: Cell {
    (plan.given[cell] or (plan.cliff[cell] and row_of(cell) < plan.waterlines.low))
      and (if plan.cliff[cell] { column_of(cell) < plan.width })
      and (if plan.hollows[cell] { plan.cliff[cell] or row_of(cell) > plan.waterlines.low })
  }
}

// Each blowhole is a given hollow that's dry at high tide. They go from left to right.
pub spec fn has_sound_blowholes(plan: Plan) -> Bool {
  every index, cell in plan.blowholes {
    plan.hollows[cell]
      and plan.given[cell]
      and row_of(cell) < plan.waterlines.high
      and every earlier in 0..index { column_of(plan.blowholes[earlier]) < column_of(cell) }
  }
}

// Returns none if the plan isn't playable, or if a hollow is cut off from the sea.
pub fn Cave.from(take plan: Plan) -> Cave? {
  claim (result is not none) == (is_playable(plan) and all_reach_sea(plan.hollows, plan.sea))
  claim if result is some(cave) {
    cave.plan == plan and cave.blowholes.map(blowhole => blowhole.cell) == plan.blowholes
  }

  if not surroundings_are_fixed(plan) or not blowholes_are_sound(plan) { return none }
  if cut_off(plan.hollows, plan.hollows, plan.sea).has(true) { return none }
  blowholes = plan.blowholes.map(cell => Blowhole { cell, reading: measure(plan, cell) })
  Cave { plan, blowholes }
}

fn surroundings_are_fixed(plan: Plan) -> Bool {
  claim result == has_fixed_surroundings(plan)

  for cell in 0..cell_count {
    (row, foot) = (row_of(cell), plan.waterlines.low)
    if row >= foot and not plan.given[cell] { return false }
    if plan.cliff[cell] {
      if column_of(cell) >= plan.width { return false }
    } else if not plan.given[cell] or (plan.hollows[cell] and row <= foot) {
      return false
    }
  }

  0 < plan.width <= columns and plan.hollows[plan.sea]
}

fn blowholes_are_sound(plan: Plan) -> Bool {
  claim result == has_sound_blowholes(plan)

  var last_column = -1
  for cell in plan.blowholes {
    if not plan.hollows[cell] or not plan.given[cell] { return false }
    if row_of(cell) >= plan.waterlines.high or column_of(cell) <= last_column { return false }
    last_column = column_of(cell)
  }

  true
}

fn measure(plan: Plan, blowhole: Cell) -> Reading {
  Reading {
    low: size_of(chamber(plan.hollows, plan.waterlines.low, blowhole)),
    middle: size_of(chamber(plan.hollows, plan.waterlines.middle, blowhole)),
    high: size_of(chamber(plan.hollows, plan.waterlines.high, blowhole)),
  }
}

pub fn Cave.waterline(self, tide: Tide) -> Int { @plan.waterlines.at(tide) }

// The cells that the player can shade, reading by rows from the top left. Charts are saved in this
// order.
pub fn Cave.free_cells(self) -> List<Cell> { members(cells_where(cell => not @plan.given[cell])) }

pub fn Cave.first_free_cell(self) -> Cell {
  claim not @plan.given[result] and every earlier in 0..result { @plan.given[earlier] }
  claim column_of(result) < @plan.width and row_of(result) < @waterline(:low)

  @plan.given.find(false) else panic("the cave has nothing to shade")
}

// The hollows that aren't flooded.
pub fn air(hollows: Cells, waterline: Int) -> Cells {
  claim every cell: Cell { result[cell] == (hollows[cell] and row_of(cell) < waterline) }

  cells_where(cell => hollows[cell] and row_of(cell) < waterline)
}

// The air that connects to a blowhole without passing under water.
pub fn chamber(hollows: Cells, waterline: Int, blowhole: Cell) -> Cells {
  claim every cell: Cell {
    result[cell] == connects(air(hollows, waterline), blowhole, cell)
  }

  flood(air(hollows, waterline), blowhole)
}

// The hollows that have no way to the sea through the open cells.
pub fn cut_off(hollows: Cells, open: Cells, sea: Cell) -> Cells {
  claim every cell: Cell {
    result[cell] == (hollows[cell] and not connects(open, sea, cell))
  }

  reached = flood(open, sea)
  cells_where(cell => hollows[cell] and not reached[cell])
}
