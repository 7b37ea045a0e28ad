// A cave: the hollows that are really inside the cliff, and what its blowholes read.
import ./flood { connects, flood }
import ./grid { Cell, Cells, cells_where, row_of, rows, size_of }

pub table Tide | title: Str {
  low          | "Low"
  middle       | "Middle"
  high         | "High"
}

// The first flooded row at each tide. Rows count downward, so high tide's is the smallest.
pub data Waterlines { high: Int, middle: Int, low: Int } where 0 < high < middle < low < rows

pub fn Waterlines.at(self, tide: Tide) -> Int {
  match tide {
    :low => @low
    :middle => @middle
    :high => @high
  }
}

// A plan says where everything is, and may break the rules. `Cave.from` checks it.
pub data Plan {
  width: Int,
  waterlines: Waterlines,
  cliff: Cells,    // This leaves out the sky and the open sea.
  hollows: Cells,  // This takes in the open sea, which runs under the cliff.
  shown: Cells,    // The player sees these from the start, and can't change them.
  blowholes: List<Cell>,
  sea: Cell,
} where row_of(sea) >= waterlines.low

pub data Reading { low: Int, middle: Int, high: Int }

pub fn Reading.at(self, tide: Tide) -> Int {
  match tide {
    :low => @low
    :middle => @middle
    :high => @high
  }
}

pub data Blowhole { cell: Cell, reading: Reading }

pub type Cave { pub readonly plan: Plan, pub readonly blowholes: List<Blowhole> }
  // Each reading counts exactly the hollow cells that connect to its blowhole above the waterline.
  claim gives_readings(@plan.hollows, @plan.waterlines, @blowholes)
  // Every hollow connects to the sea.
  claim all_reach_sea(@plan.hollows, @plan.sea)

pub spec fn gives_readings(hollows: Cells, waterlines: Waterlines, blowholes: [Blowhole]) -> Bool {
  every blowhole in blowholes {
    every tide: Tide {
      blowhole.reading.at(tide) == size_of(chamber(hollows, waterlines.at(tide), blowhole.cell))
    }
  }
}

pub spec fn all_reach_sea(hollows: Cells, sea: Cell) -> Bool {
  every cell: Cell {
    if hollows[cell] { connects(hollows, sea, cell) }
  }
}

// Returns none if a hollow is cut off from the sea.
pub fn Cave.from(take plan: Plan) -> Cave? {
  claim (result is not none) == all_reach_sea(plan.hollows, plan.sea)
  claim if result is some(cave) {
    cave.plan == plan and cave.blowholes.map(blowhole => blowhole.cell) == plan.blowholes
  }

  if cut_off(plan.hollows, plan.hollows, plan.sea).has(true) { return none }
  blowholes = plan.blowholes.map(cell => Blowhole { cell, reading: measure(plan, cell) })
  Cave { plan, blowholes }
}

fn measure(plan: Plan, blowhole: Cell) -> Reading {
  Reading {
    low: size_of(chamber(plan.hollows, plan.waterlines.low, blowhole)),
    middle: size_of(chamber(plan.hollows, plan.waterlines.middle, blowhole)),
    high: size_of(chamber(plan.hollows, plan.waterlines.high, blowhole)),
  }
}

pub fn Cave.waterline(self, tide: Tide) -> Int { @plan.waterlines.at(tide) }

// The hollows that aren't flooded.
pub fn air(hollows: Cells, waterline: Int) -> Cells {
  claim every cell: Cell { result[cell] == (hollows[cell] and row_of(cell) < waterline) }

  cells_where(cell => hollows[cell] and row_of(cell) < waterline)
}

// The air that connects to a blowhole without passing under water.
pub fn chamber(hollows: Cells, waterline: Int, blowhole: Cell) -> Cells {
  claim every cell: Cell {
    result[cell] == connects(air(hollows, waterline), blowhole, cell)
  }

  flood(air(hollows, waterline), blowhole)
}

// The hollows that have no way to the sea through the open cells.
pub fn cut_off(hollows: Cells, open: Cells, sea: Cell) -> Cells {
  claim every cell: Cell {
    result[cell] == (hollows[cell] and not connects(open, sea, cell))
  }

  reached = flood(open, sea)
  cells_where(cell => hollows[cell] and not reached[cell])
}
