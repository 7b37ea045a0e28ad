// The tools along the bottom of the window.
import icons { Icon }
import ../play
import ../rules/atlas { atlas }
import ../rules/chart { Mark }
import ../rules/hint { Aid }
import ../rules/survey { Ending }
import ./icon_button { IconButton }

table ending_label(ending: Ending) -> Str {
  :ink_in   => "Ink in"
  :drop     => "Drop"
  :rule_out => "Rule out"
}

pub view Dock(on.browse) {
  <footer class="dock">
    <div class="remark {play.remark.tone.name}">
      if not play.remark.tip.is_empty() { <p class="tip">{play.remark.tip}</p> }
      <p role="status">{play.remark.text}</p>
    </div>
    if play.is_won { <Onward on.browse={on.browse()}/> } else { <Tools/> }
  </footer>
}

view Onward(on.browse) {
  <div class="tools">
    <button class="plain pill" on.click={play.chart_again()}>"Chart it again"</button>
    if play.logbook.next_after(play.level, atlas) is some(next) {
      <button class="plain pill onward" on.click={play.open_cave(next)}>
        "Next cave" <Icon name={icons.arrow_right}/>
      </button>
    } else {
      <button class="plain pill onward" on.click={on.browse()}>"See the whole coast"</button>
    }
  </div>
}

view Tools() {
  <div class="tools">
    <div class="brushes" role="group" aria-label="Brush">
      <Brush mark={:hollow} label="Hollow"/>
      <Brush mark={:rock} label="Rock"/>
    </div>
    <IconButton
      label="Undo"
      icon={icons.undo_2}
      disabled={not play.can_undo}
      on.click={play.step_back()}
    />
    <IconButton
      label="Redo"
      icon={icons.redo_2}
      disabled={not play.can_redo}
      on.click={play.step_forward()}
    />
    <IconButton
      label="Start over"
      icon={icons.eraser}
      disabled={play.is_blank}
      on.click={play.ask_to_start_over()}
    />
    if play.is_in_trial { <Endings/> } else { <Aids/> }
  </div>
}

view Aids() {
  <div class="choices">
    <button class="plain pill hint" on.click={play.ask_for_hint()}>
      <Icon name={icons.lightbulb}/>
      {hint_label(play.aid)}
    </button>
    <button class="plain pill" on.click={play.begin_trial()}>
      <Icon name={icons.pencil}/> "What if?"
    </button>
  </div>
}

view Endings() {
  <div class="choices endings" role="group" aria-label="End the trial">
    for ending in Ending.all {
      <button
        class="plain pill"
        disabled={not play.survey.can_end_trial(ending)}
        on.click={play.end_trial(ending)}
      >
        {ending_label(ending)}
      </button>
    }
  </div>
}

view Brush(mark: Mark, label: Str) {
  <button class="plain" aria-pressed={play.brush == mark} on.click={play.pick_brush(mark)}>
    <span class="swatch {mark.name}"></span>
    {label}
  </button>
}

// The button says what the next press will give away.
fn hint_label(aid: Aid?) -> Str {
  match aid {
    some(:nudge(:mistake(_))) => "Clear it"
    some(:nudge(_)) => "Explain"
    some(:reasoning(_)) => "Shade it"
    else => "Hint"
  }
}
