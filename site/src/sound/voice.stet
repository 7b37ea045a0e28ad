// Listens to the game, and says when each sound is made.
import storage
import ../play
import ./speaker { Sound, Speaker }
import ./tuning { chord }

live setting = storage.slot("sea-cave-sound", true)
pub live is_on = @setting.value

// The press that turns the sound on began while it was off, so it hasn't woken the speaker.
pub fn toggle() {
  @setting.set(not @is_on)
  wake()
}

// A browser only allows sound after a click or a key press, so each of those calls this.
pub action wake() {
  skip if running

  if @is_on { _ = await Speaker.wake() }
}

fn make(sound: Sound) {
  if @is_on and Window.is_visible() { Speaker.play(sound) }
}

task follow_tide {
  run while play.is_won

  loop {
    before = play.tide
    await until play.tide != before
    notes = chord(play.cave, play.tide)
    make(if Int(play.tide) > Int(before) { :spout(notes) } else { :sigh(notes) })
  }
}

live hollows = play.survey.chart.count(mark => mark == :hollow)
live rocks = play.survey.chart.count(mark => mark == :rock)

// A new hollow drips, and new rock knocks.
task follow_marks {
  restart on play.cave_index

  loop {
    before = (@hollows, @rocks)
    await until (@hollows, @rocks) != before
    if @hollows > before.0 { make(:drip) } else if @rocks > before.1 { make(:knock) }
  }
}
