// The board lies unseen over the canvas's cells. It takes the pointer, and tells a screen reader
// what's on the chart.
import icons { Icon }
import ../blowholes { badge }
import ../play
import ../rules/chart { Mark }
import ../rules/grid { Cell, cell_at, column_of, columns, row_of, rows }
import ../scene/cliff { crust }
import ../scene/pen { pixels_per_rem }
import ../scene/picture { Note, Symbol }
import ../scene/pole { lane_gap, lane_width, pole_rise, pole_tip }
import ../words { tally }
import ./backdrop
import ./double_press
import ./signs { Signs }
import ./tide_slider { TideSlider }

const right_button = 2

live notes = backdrop.picture.notes()

// The style sheets get the measurements that they share with the canvas from here.
pub view Board() {
  <div
    class="stage"
    style.--columns={play.cave.plan.width}
    style.--rows={play.row_count}
    style.--crust={crust}
    style.--lane-gap={lane_gap}
    style.--lane-width="{lane_width * pixels_per_rem}px"
    style.--pole-rise={pole_rise}
    style.--pole-tip="{pole_tip * pixels_per_rem}px"
  >
    <div id="board">
      <Signs/>
      <TideSlider/>
      <Grid/>
      <div class="trial" aria-live="polite">
        if play.is_in_trial { <p><Icon name={icons.pencil}/> "Trial in pencil"</p> }
      </div>
    </div>
  </div>
}

view Grid() {
  task follow_cursor {
    restart on play.cursor

    show_cursor()
  }

  <div
    class="cells"
    role="grid"
    aria-label="The cliff"
    aria-activedescendant="cell-{play.cursor}"
    tabindex="0"
    on.focus={show_cursor()}
    on.keydown={press_key(event)}
    on.pointerdown={press(event)}
    on.pointermove={move(event)}
    on.pointerup={play.release_stroke(event.id)}
    on.lostpointercapture={play.release_stroke(event.id)}
    on.pointercancel={play.abandon_stroke(event.id)}
    on.contextmenu={event.prevent_default()}
  >
    for row in 0..play.row_count {
      <div role="row">
        for column in 0..play.cave.plan.width {
          cell = cell_at(column, row) else continue
          <div
            role="gridcell"
            id="cell-{cell}"
            aria-label={describe(cell)}
            class.cursor={cell == play.cursor}
            class.ringed={@notes.has(Note { cell, symbol: :ring })}
            class.fixed={play.is_won or play.survey.is_fixed(cell)}
          ></div>
        }
      </div>
    }
  </div>
}

// The page may scroll to the keyboard's place, but not under a pointer that's using the board.
fn show_cursor() {
  if play.is_stroking or Window.find(".cells:focus-visible", "class").is_empty() { return }
  Window.scroll_into_view("cell-{play.cursor}")
}

fn press(event: PointerEvent) {
  if event.button != 0 and event.button != right_button { return }
  if double_press.is_second_half(event) { return }
  play.move_cursor(
    in_cells(event.x, event).to_int_clamped(0, columns),
    in_cells(event.y, event).to_int_clamped(0, rows),
  )
  mark = brush_for(event.button == right_button or event.shift)
  play.begin_stroke(event.id, mark, in_cells(event.x, event), in_cells(event.y, event))
}

fn move(event: PointerEvent) {
  play.extend_stroke(event.id, in_cells(event.x, event), in_cells(event.y, event))
}

fn press_key(event: KeyEvent) {
  if event.ctrl or event.meta or event.alt { return }
  (column, row) = (column_of(play.cursor), row_of(play.cursor))
  match event.key {
    "ArrowLeft" => play.move_cursor(column - 1, row)
    "ArrowRight" => play.move_cursor(column + 1, row)
    "ArrowUp" => play.move_cursor(column, row - 1)
    "ArrowDown" => play.move_cursor(column, row + 1)
    " " | "Enter" => if not event.repeat { play.dab(play.cursor, brush_for(event.shift)) }
    else => return
  }

  event.prevent_default()
}

fn brush_for(is_swapped: Bool) -> Mark {
  if is_swapped { play.other_brush() } else { play.brush }
}

fn in_cells(pixels: F64, event: PointerEvent) -> F64 {
  pixels * F64(play.cave.plan.width) / event.width
}

fn describe(cell: Cell) -> Text {
  plan = play.cave.plan
  contents = if not plan.cliff[cell] {
    "sky"
  } else if plan.blowholes.find(cell) is some(index) {
    "blowhole {badge(index).letter}, with {tally(play.report.line(index, play.tide))} of its air"
  } else if plan.given[cell] {
    "{play.chart[cell].name}, given"
  } else {
    "{play.chart[cell].name}"
  }

  symbols = @notes.filter(note => note.cell == cell).map(note => ", {spoken(note.symbol)}")
  "Row {row_of(cell) + 1}, column {column_of(cell) + 1}: {contents}{symbols.join("")}"
}

fn spoken(symbol: Symbol) -> Text {
  match symbol {
    :pencil => "pencil"
    :guess => "the guess"
    :cut_off => "cut off from the sea"
    :ring => "ringed"
    :small_mark(mark) => "small {mark.name} mark"
    :bubble(blowhole) => "{badge(blowhole).letter}'s air could reach here"
  }
}
