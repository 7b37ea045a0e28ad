// The Breathing Sea Cave: shade a cliff's rock and hollows from the air that its blowholes report.
import widgets/tooltips
import ./play
import ./views/backdrop { Backdrop }
import ./views/board { Board }
import ./views/dock { Dock }

view Page() {
  <main class="game dark" class.evening={play.is_won}>
    <Backdrop/>
    <header>
      <hgroup><h1>"The Breathing Sea Cave"</h1><h2>{play.entry.name}</h2></hgroup>
    </header>
    <Board/>
    <Dock/>
    <tooltips.Tooltips/>
  </main>
}
