// The board lies unseen over the canvas's cells. It takes the pointer, and tells a screen reader
// what's on the chart.
import ../blowholes { badge }
import ../play
import ../rules/chart { Mark }
import ../rules/grid { Cell, cell_at, column_of, columns, row_of, rows }
import ../scene/picture { Symbol }
import ../words { tally }
import ./backdrop
import ./double_press
import ./signs { Signs }
import ./tide_slider { TideSlider }

const right_button = 2

live row_count = play.cave.waterline(:low) + 1
live notes = backdrop.picture.notes()

// The keyboard's place on the board. It's kept within whichever cave is open.
var wanted_place = (0, 0)
live cursor = place_within_board(@wanted_place.0, @wanted_place.1)

fn place_within_board(column: Int, row: Int) -> Cell {
  cell_at(column.clamp(0, play.cave.plan.width - 1), row.clamp(0, @row_count - 1))
    else panic("a cave is larger than the grid")
}

pub view Board() {
  <div class="stage" style.--columns={play.cave.plan.width} style.--rows={@row_count}>
    <div id="board">
      <Signs/>
      <TideSlider/>
      <Grid/>
    </div>
  </div>
}

view Grid() {
  <div
    class="cells"
    role="grid"
    aria-label="The cliff"
    aria-activedescendant="cell-{@cursor}"
    tabindex="0"
    on.keydown={press_key(event)}
    on.pointerdown={press(event)}
    on.pointermove={play.move(event.id, in_cells(event.x, event), in_cells(event.y, event))}
    on.pointerup={play.release(event.id)}
    on.lostpointercapture={play.release(event.id)}
    on.pointercancel={play.abandon(event.id)}
    on.contextmenu={event.prevent_default()}
  >
    for row in 0..@row_count {
      <div role="row">
        for column in 0..play.cave.plan.width {
          cell = cell_at(column, row) else continue
          <div
            role="gridcell"
            id="cell-{cell}"
            aria-label={describe(cell)}
            class.cursor={cell == @cursor}
            class.fixed={play.is_won or play.cave.plan.shown[cell]}
          ></div>
        }
      </div>
    }
  </div>
}

fn press(event: PointerEvent) {
  if event.button != 0 and event.button != right_button { return }
  if double_press.is_second_half(event) { return }
  @wanted_place = (
    in_cells(event.x, event).to_int_clamped(0, columns),
    in_cells(event.y, event).to_int_clamped(0, rows),
  )
  mark = brush_for(event.button == right_button or event.shift)
  play.press(event.id, mark, in_cells(event.x, event), in_cells(event.y, event))
}

fn press_key(event: KeyEvent) {
  if event.ctrl or event.meta or event.alt { return }
  (column, row) = (column_of(@cursor), row_of(@cursor))
  match event.key {
    "ArrowLeft" => @wanted_place = (column - 1, row)
    "ArrowRight" => @wanted_place = (column + 1, row)
    "ArrowUp" => @wanted_place = (column, row - 1)
    "ArrowDown" => @wanted_place = (column, row + 1)
    " " | "Enter" => if not event.repeat { play.dab(@cursor, brush_for(event.shift)) }
    else => return
  }

  event.prevent_default()
}

fn brush_for(is_swapped: Bool) -> Mark {
  if is_swapped { play.other_brush() } else { play.brush }
}

fn in_cells(pixels: F64, event: PointerEvent) -> F64 {
  pixels * F64(play.cave.plan.width) / event.width
}

fn describe(cell: Cell) -> Text {
  plan = play.cave.plan
  contents = if not plan.cliff[cell] {
    "sky"
  } else if plan.blowholes.find(cell) is some(index) {
    "blowhole {badge(index).letter}, with {tally(play.report.line(index, play.tide))} of its air"
  } else if plan.shown[cell] {
    "{play.chart[cell].name}, given"
  } else {
    "{play.chart[cell].name}"
  }

  symbols = @notes.filter(note => note.cell == cell).map(note => ", {spoken(note.symbol)}")
  "Row {row_of(cell) + 1}, column {column_of(cell) + 1}: {contents}{symbols.join("")}"
}

fn spoken(symbol: Symbol) -> Text {
  match symbol {
    :cut_off => "cut off from the sea"
    :ring => "ringed"
    :small(mark) => "small {mark.name} mark"
    :bubble(blowhole) => "{badge(blowhole).letter}'s air could reach here"
  }
}
