// The Breathing Sea Cave: shade a cliff's rock and hollows from the air that its blowholes report.
import ./play
import ./views/backdrop { Backdrop }

view Page() {
  <main class="game dark">
    <Backdrop/>
    <header>
      <hgroup><h1>"The Breathing Sea Cave"</h1><h2>{play.entry.name}</h2></hgroup>
    </header>
    <div class="stage">
      <div
        id="board"
        style.--columns={play.cave.plan.width}
        style.--rows={play.cave.waterline(:low) + 1}
      ></div>
    </div>
    <footer class="dock"></footer>
  </main>
}
