// The dialog in which to choose a cave.
import widgets/dialog
import ../blowholes { badge }
import ../play
import ../rules/atlas { Coast, Entry, atlas }
import ../rules/cave { Plan }
import ../rules/grid { Cells, column_of, members, row_of }
import ../rules/logbook { Standing }
import ../scene/outline { outlines }
import ./dialog_title { DialogTitle }
import ./double_press
import ./squares { squares }

table caption(standing: Standing) -> Str {
  :untouched => "Uncharted"
  :begun     => "Begun"
  :charted   => "Charted"
}

pub view AtlasDialog(on.close) {
  live charted = atlas.count(entry => play.logbook.standing(entry) == :charted)

  <dialog.Dialog
    class="atlas"
    aria-label="Caves"
    on.close={on.close()}
    on.pointerdown={double_press.note_first_half(event)}
  >
    <DialogTitle title="Caves" detail="{@charted} of {atlas.size} charted" on.close={on.close()}/>
    for coast in Coast.all {
      <section>
        <h3>{coast.title} <small>{coast.blurb}</small></h3>
        <div class="caves">
          for cave_index, entry in atlas {
            if entry.coast != coast { continue }
            <CaveButton
              entry={entry}
              is_open={cave_index == play.cave_index}
              on.choose={
                play.open_cave(cave_index)
                on.close()
              }
            />
          }
        </div>
      </section>
    }
  </dialog.Dialog>
}

view CaveButton(entry: Entry, is_open: Bool, on.choose) {
  live standing = play.logbook.standing(entry)

  <button
    class="plain cave {@standing.name}"
    aria-label="{entry.name}: {caption(@standing)}"
    aria-current={is_open}
    autofocus={is_open}
    on.click={on.choose()}
  >
    <Thumbnail plan={entry.cave.plan} is_revealed={@standing == :charted}/>
    <span>{entry.name}</span>
    <small>{caption(@standing)}</small>
  </button>
}

// A cave's hollows only show once it has been charted.
view Thumbnail(plan: Plan, is_revealed: Bool) {
  live height = plan.waterlines.low + 1
  live cliff = squares(members(plan.cliff))

  <svg viewBox="{F64(plan.width) / 2.0 - 8.0} {@height - 12} 16 12" aria-hidden="true">
    <rect class="sea" x="-8" y={plan.waterlines.middle} width="32" height="12"/>
    <path class="turf" d={@cliff} transform="translate(0 -0.3)"/>
    <path class="cliff" d={@cliff}/>
    if is_revealed { <path class="hollows" d={rough_path(plan.hollows)}/> }
    for index, cell in plan.blowholes key index {
      <circle
        cx={F64(column_of(cell)) + 0.5}
        cy={F64(row_of(cell)) - 0.5}
        r="0.5"
        fill={badge(index).color}
      />
    }
  </svg>
}

fn rough_path(cells: Cells) -> Text {
  outlines(Set.of(members(cells).map(cell => (column_of(cell), row_of(cell)))))
    .map(
      points => "M{points.map(point => "{point.x.to_fixed(2)} {point.y.to_fixed(2)}").join("L")}z"
    )
    .join("")
}
