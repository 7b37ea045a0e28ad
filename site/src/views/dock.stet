// The tools along the bottom of the window.
import icons { Icon }
import ../play
import ../rules/chart { Mark }
import ../rules/hint { Aid }

pub view Dock() {
  <footer class="dock">
    <p role="status" class="remark {play.remark.tone.name}">{play.remark.text}</p>
    <div class="tools">
      <div class="brushes" role="group" aria-label="Brush">
        <Brush mark={:hollow} label="Hollow"/>
        <Brush mark={:rock} label="Rock"/>
      </div>
      <button
        class="ghost icon"
        aria-label="Undo"
        data-tip="Undo"
        disabled={not play.can_undo}
        on.click={play.step_back()}
      >
        <Icon name={icons.undo_2}/>
      </button>
      <button
        class="ghost icon"
        aria-label="Redo"
        data-tip="Redo"
        disabled={not play.can_redo}
        on.click={play.step_forward()}
      >
        <Icon name={icons.redo_2}/>
      </button>
      <button
        class="ghost icon"
        aria-label="Start over"
        data-tip="Start over"
        disabled={play.is_blank}
        on.click={play.start_over()}
      >
        <Icon name={icons.eraser}/>
      </button>
      <button class="plain hint" on.click={play.ask_for_hint()}>
        <Icon name={icons.lightbulb}/>
        {hint_label(play.aid)}
      </button>
    </div>
  </footer>
}

view Brush(mark: Mark, label: Str) {
  <button class="plain" aria-pressed={play.brush == mark} on.click={play.pick_brush(mark)}>
    <span class="swatch {mark.name}"></span>
    {label}
  </button>
}

// The button says what the next press will give away.
fn hint_label(aid: Aid?) -> Str {
  match aid {
    some(:nudge(:mistake(_))) => "Clear it"
    some(:nudge(_)) => "Explain"
    some(:reasoning(_)) => "Shade it"
    else => "Hint"
  }
}
