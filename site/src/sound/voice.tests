import test_tabs { open_blank_tab, wait }
import ../player { cell, choose_tide, go_to, open_game, solve }

type FakeSpeaker {}

FakeSpeaker is Speaker {
  fn wake(self) -> Speaker.wake { :ok }
  fn play(self, _sound: Sound) {}
}

with test_tabs, Speaker = FakeSpeaker {}

fn heard() -> List<Text> {
  Speaker.play.calls.map(call => match call.args.sound {
    :spout(notes) => "spout of {notes.size}"
    :sigh(notes) => "sigh of {notes.size}"
    :drip => "drip"
    :knock => "knock"
  })
}

test "shading makes a sound, but the tide and a change of cave don't" {
  tab = open_game()
  tab.click(cell(2, 1))
  tab.right_click(cell(2, 3))
  choose_tide(tab, :high)
  go_to(tab, "Gull Rock")
  expect heard() == ["drip", "knock"]
}

test "a solved cave spouts as the sea rises, and sighs as it falls" {
  set_time_limit(120s)
  tab = open_game()
  solve(tab)
  wait(8s)
  expect heard().filter(sound => sound != "drip")
    == ["spout of 1", "spout of 2", "sigh of 1", "sigh of 1"]
}

test "the sound can be turned off, and stays off" {
  tab = open_game()
  expect tab.attribute("Sound", "aria-pressed") == "true"
  tab.click("Sound")
  tab.reload()
  tab.click(cell(2, 1))
  expect tab.attribute("Sound", "aria-pressed") == "false" and heard().is_empty()
}

test "turning the sound on wakes the speaker" {
  tab = open_game()
  tab.click("Sound")
  tab.reload()
  before = Speaker.wake.calls.size
  tab.click("Sound")
  expect Speaker.wake.calls.size > before
}

type Press = mouse | finger | enter | space

test "after any press, a solved cave can be heard just when the button says so" {
  set_time_limit(120s)
  tab = open_blank_tab()
  tab.store(:local, "sea-cave", `{"charts":{"The Twins":"##.#.#..#...####.."}}`)
  tab.store(:local, "sea-cave-sound", each("true", "false"))
  tab.visit("/")
  tab.set_frame_rate(1)
  way = each(Press.all)
  for _ in 0..2 {
    match way {
      :mouse => tab.click("Sound")
      :finger => tab.tap("Sound")
      :enter | :space => tab.press_in("Sound", way.name)
    }

    // The real speaker drops every sound until it has been woken.
    (is_awake, before) = (Speaker.wake.calls.size > 0, heard().size)
    wait(4s)
    expect (is_awake and heard().size > before)
      == (tab.attribute("Sound", "aria-pressed") == "true")
  }
}
