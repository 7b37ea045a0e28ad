// The keyboard shortcuts. The help dialog lists them from here, so the two can't disagree.
import widgets/shortcuts { Command }
import ./breath
import ./play
import ./rules/cave { Tide }
import ./rules/survey { Ending }

pub type Shortcut =
  | tide(Tide)
  | swap_brush
  | auto_wall
  | hint
  | begin_trial
  | end_trial(Ending)
  | undo
  | redo

pub const commands: List<Command<Shortcut>> = [
  Command { id: :tide(:low), label: "Low tide", keys: "1" },
  Command { id: :tide(:middle), label: "Middle tide", keys: "2" },
  Command { id: :tide(:high), label: "High tide", keys: "3" },
  Command { id: :swap_brush, label: "Swap the brush", keys: "b" },
  Command { id: :auto_wall, label: "Auto wall", keys: "a" },
  Command { id: :hint, label: "Hint", keys: "h" },
  Command { id: :begin_trial, label: "What if?", keys: "w" },
  Command { id: :end_trial(:ink_in), label: "Ink in", keys: "i" },
  Command { id: :end_trial(:drop), label: "Drop", keys: "d" },
  Command { id: :end_trial(:rule_out), label: "Rule out", keys: "r" },
  Command { id: :undo, label: "Undo", keys: "mod+z" },
  Command { id: :redo, label: "Redo", keys: "mod+shift+z" },
]

var listener = shortcuts.Listener()

pub fn press(event: KeyEvent) {
  match @listener.press(event, commands) else return {
    :tide(tide) => breath.slide_tide(tide)
    :swap_brush => play.pick_brush(play.other_brush())
    :auto_wall => if not event.repeat { play.set_auto_wall(not play.has_auto_wall) }
    :hint => if not event.repeat { play.ask_for_hint() }
    :begin_trial => play.begin_trial()
    :end_trial(ending) => play.end_trial(ending)
    :undo => play.undo()
    :redo => play.redo()
  }
}
