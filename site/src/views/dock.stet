// The tools along the bottom of the window.
import icons { Icon }
import ../play
import ../remarks
import ../rules/atlas { atlas }
import ../rules/chart { Mark }
import ../rules/hint { Aid }
import ../rules/survey { Ending }
import ./icon_button { IconButton }

table ending_label(ending: Ending) -> Str {
  :ink_in   => "Ink in"
  :drop     => "Drop"
  :rule_out => "Rule out"
}

// One button of each set has this id, and gets the focus from a button that has gone.
const heir = "focus-heir"

pub view Dock(on.browse) {
  // When a focused button is removed, Stet gives the focus to the dock, which passes it on.
  task pass_focus {
    restart on play.is_in_trial, play.is_won

    await next_draw()
    if not Window.find("footer:focus", "class").is_empty() { Window.focus(heir) }
  }

  <footer class="dock" tabindex="-1">
    <div class="remark {remarks.current.tone.name}">
      if not remarks.current.tip.is_empty() { <p class="tip">{remarks.current.tip}</p> }
      <p role="status">{remarks.current.text}</p>
    </div>
    if play.is_won { <Onward on.browse={on.browse()}/> } else { <Tools/> }
  </footer>
}

view Onward(on.browse) {
  <div class="tools">
    <button class="plain pill" on.click={play.chart_again()}>"Chart it again"</button>
    if play.logbook.next_after(play.cave_index, atlas) is some(next) {
      <button class="plain pill onward" id={heir} on.click={play.open_cave(next)}>
        "Next cave" <Icon name={icons.arrow_right}/>
      </button>
    } else {
      <button class="plain pill onward" id={heir} on.click={on.browse()}>
        "See the whole coast"
      </button>
    }
  </div>
}

view Tools() {
  <div class="tools">
    <div class="brushes" role="group" aria-label="Brush">
      <Brush mark={:hollow} label="Hollow"/>
      <Brush mark={:rock} label="Rock"/>
    </div>
    <IconButton
      label="Undo"
      icon={icons.undo_2}
      disabled={not play.can_undo}
      on.click={play.undo()}
    />
    <IconButton
      label="Redo"
      icon={icons.redo_2}
      disabled={not play.can_redo}
      on.click={play.redo()}
    />
    <IconButton
      label="Start over"
      icon={icons.eraser}
      disabled={play.is_blank}
      on.click={play.ask_to_start_over()}
    />
    <AutoWall/>
    if play.is_in_trial { <Endings/> } else { <Aids/> }
  </div>
}

view AutoWall() {
  <label class="auto-wall">
    <input
      type="checkbox"
      role="switch"
      checked={play.has_auto_wall}
      on.change={play.set_auto_wall(checked)}
    />
    "Auto wall"
  </label>
}

view Aids() {
  <div class="choices">
    <button class="plain pill hint" on.click={play.ask_for_hint()}>
      <Icon name={icons.lightbulb}/>
      {hint_label(play.aid)}
    </button>
    <button class="plain pill" id={heir} on.click={play.begin_trial()}>
      <Icon name={icons.pencil}/> "What if?"
    </button>
  </div>
}

view Endings() {
  <div class="choices endings" role="group" aria-label="End the trial">
    for ending in Ending.all {
      <button
        class="plain pill"
        id={if ending == :drop { heir } else { ending.name }}
        disabled={not play.survey.can_end_trial(ending)}
        on.click={play.end_trial(ending)}
      >
        {ending_label(ending)}
      </button>
    }
  </div>
}

view Brush(mark: Mark, label: Str) {
  <button class="plain" aria-pressed={play.brush == mark} on.click={play.pick_brush(mark)}>
    <span class="swatch {mark.name}"></span>
    {label}
  </button>
}

// The button says what the next press will give away.
fn hint_label(aid: Aid?) -> Str {
  match aid {
    some(:nudge(:mistake(_))) => "Clear it"
    some(:nudge(_)) => "Explain"
    some(:reasoning(_)) => "Shade it"
    else => "Hint"
  }
}
