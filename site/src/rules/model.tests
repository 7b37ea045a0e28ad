// The rules again, written plainly from SPEC.md, on lines of text. It calls none of the game's
// code, so it would notice a slip in a helper that the game shares with its claims.

// A chart, with the sea as its last row. `.` is hollow, `?` is unknown, and `#` is rock or sky.
pub type Sketch = List<List<u8>>

// A column and a row.
pub type Place = (Int, Int)

// The places that can be walked to from `start`, over these symbols and above the row `water`.
pub fn reach(sketch: Sketch, start: Place, symbols: Str, water: Int) -> List<Place> {
  var seen = List<Place>(), waiting: List<Place> = [start]
  while waiting.pop() is some((x, y)) {
    if not (0 <= y < water and 0 <= x < sketch[y].size) { continue }
    if seen.has((x, y)) or not symbols.has(sketch[y][x]) { continue }
    seen.push((x, y))
    waiting.extend([(x - 1, y), (x + 1, y), (x, y - 1), (x, y + 1)])
  }

  seen
}

// From left to right, and down each column.
pub fn places(sketch: [List<u8>], symbol: u8) -> List<Place> {
  var found = List<Place>()
  for x in 0..sketch[0].size {
    for y in 0..sketch.size {
      if sketch[y][x] == symbol { found.push((x, y)) }
    }
  }

  found
}

// The hollows that have no way to the sea over these symbols.
pub fn cut_off(sketch: Sketch, symbols: Str) -> List<Place> {
  joined = reach(sketch, (0, sketch.size - 1), symbols, sketch.size)
  places(sketch, '.').filter(place => not joined.has(place))
}

// `waters` has the first flooded row at the tides called "low", "middle" and "high".
pub data Model { truth: Sketch, blowholes: List<Place>, waters: Map<Text, Int> }

pub fn Model.of(drawing: [List<u8>], high: Int, middle: Int) -> Model {
  var truth: Sketch =
    drawing.map(line => line.map(symbol => if ".*^".has(symbol) { u8('.') } else { u8('#') }))
  truth.push(List.filled(drawing[0].size, u8('.')))
  var waters = Map<Text, Int>()
  waters["low"] = drawing.size - 1
  waters["middle"] = middle
  waters["high"] = high
  Model { truth, blowholes: places(drawing, '^'), waters }
}

pub fn Model.water(self, tide: Str) -> Int { @waters.get(tide) else panic("no such tide") }

// A blowhole's air in this sketch, at the tide with this name.
pub fn Model.air(
  self,
  sketch: Sketch,
  blowhole: Int,
  tide: Str,
  symbols: Str = ".",
) -> List<Place> {
  reach(sketch, @blowholes[blowhole], symbols, @water(tide))
}

pub fn Model.reading(self, blowhole: Int, tide: Str) -> Int { @air(@truth, blowhole, tide).size }

// The least that has to be added to this air to touch the water, counting only what's dug from the
// row `line` down. It's none if rock is in the way.
pub fn digs(sketch: Sketch, air: [Place], line: Int, water: Int) -> Int? {
  var costs = Map.of(air, place => (place, 0)), waiting = Deque<Place>(), best: Int? = none
  for place in air { waiting.push_back(place) }
  while waiting.pop_front() is some((x, y)) {
    cost = costs.get((x, y)) else panic("every waiting place has a cost")
    for (a, b) in [(x - 1, y), (x + 1, y), (x, y - 1), (x, y + 1)] {
      if not (0 <= b and 0 <= a < sketch[b].size) or sketch[b][a] == '#' { continue }
      further = if b < line { cost } else { cost + 1 }
      if b == water {
        best = min(best else cost, cost)
      } else if further < (costs.get((a, b)) else further + 1) {
        costs[(a, b)] = further
        waiting.push_back((a, b))
      }
    }
  }

  best
}
