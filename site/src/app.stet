// The Breathing Sea Cave: shade a cliff's rock and hollows from the air that its blowholes report.
import icons
import widgets/tooltips
import ./keys
import ./play
import ./scene/lettering { CanvasLettering, Lettering }
import ./sound/speaker { Speaker, WebSpeaker }
import ./sound/voice
import ./views/atlas_dialog { AtlasDialog }
import ./views/backdrop { Backdrop }
import ./views/board { Board }
import ./views/dock { Dock }
import ./views/help_dialog { HelpDialog }
import ./views/icon_button { IconButton }
import ./views/start_over_dialog { StartOverDialog }

with Speaker = WebSpeaker {}, Lettering = CanvasLettering {}

type Overlay = caves | help

var overlay: Overlay? = none

view Page() {
  <main
    class="game dark"
    class.evening={play.is_won}
    on.pointerup={voice.wake()}
    on.keydown={
      voice.wake()
      keys.press(event)
    }
  >
    <Backdrop/>
    <Header/>
    <Board/>
    <Dock on.browse={@overlay = :caves}/>
    if @overlay == :caves { <AtlasDialog on.close={@overlay = none}/> }
    if @overlay == :help { <HelpDialog on.close={@overlay = none}/> }
    if play.is_asking { <StartOverDialog/> }
    <tooltips.Tooltips/>
  </main>
}

view Header() {
  <header>
    <hgroup>
      <h1>"The Breathing Sea Cave"</h1><h2>"{play.cave_index + 1}. {play.entry.name}"</h2>
    </hgroup>
    <nav>
      <IconButton
        label="Sound"
        icon={if voice.is_on { icons.volume_2 } else { icons.volume_x }}
        aria-pressed={voice.is_on}
        on.click={voice.toggle()}
      />
      <IconButton label="Caves" icon={icons.map} on.click={@overlay = :caves}/>
      <IconButton
        label="How to play"
        icon={icons.circle_question_mark}
        on.click={@overlay = :help}
      />
    </nav>
  </header>
}
