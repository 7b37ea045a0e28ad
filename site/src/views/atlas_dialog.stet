// The dialog in which to choose a cave.
import widgets/dialog
import ../play
import ../rules/atlas { Coast, Entry, atlas }
import ../rules/cave { Plan }
import ../rules/grid { members }
import ../rules/logbook { Standing }
import ./dialog_title { DialogTitle }
import ./squares { squares }

table caption(standing: Standing) -> Str {
  :untouched => "Uncharted"
  :begun     => "Begun"
  :charted   => "Charted"
}

pub view AtlasDialog(on.close) {
  live charted = atlas.count(entry => play.logbook.standing(entry.name) == :charted)

  <dialog.Dialog class="atlas" aria-label="Caves" on.close={on.close()}>
    <DialogTitle title="Caves" detail="{@charted} of {atlas.size} charted" on.close={on.close()}/>
    for coast in Coast.all {
      <section>
        <h3>{coast.title} <small>{coast.blurb}</small></h3>
        <div class="caves">
          for level, entry in atlas {
            if entry.coast != coast { continue }
            <CaveButton
              entry={entry}
              is_open={level == play.level}
              on.choose={
                play.open_cave(level)
                on.close()
              }
            />
          }
        </div>
      </section>
    }
  </dialog.Dialog>
}

view CaveButton(entry: Entry, is_open: Bool, on.choose) {
  live standing = play.logbook.standing(entry.name)

  <button
    class="plain cave {@standing.name}"
    aria-label="{entry.name}: {caption(@standing)}"
    aria-current={is_open}
    autofocus={is_open}
    on.click={on.choose()}
  >
    <Thumbnail plan={entry.cave.plan} is_revealed={@standing == :charted}/>
    <span>{entry.name}</span>
    <small>{caption(@standing)}</small>
  </button>
}

// A cave's hollows only show once it has been charted.
view Thumbnail(plan: Plan, is_revealed: Bool) {
  live height = plan.waterlines.low + 1

  <svg viewBox="{F64(plan.width) / 2.0 - 7.0} {@height - 10} 14 10" aria-hidden="true">
    <rect class="sea" x="-7" y={plan.waterlines.middle} width="28" height="10"/>
    <path class="cliff" d={squares(members(plan.cliff))}/>
    <path
      class="hollows"
      d={squares(if is_revealed { members(plan.hollows) } else { plan.blowholes })}
    />
  </svg>
}
