// The dialog that explains the game.
import widgets/dialog
import widgets/shortcuts
import ../blowholes { badge }
import ../keys
import ../rules/cave { Cave, Tide, chamber }
import ../rules/drawing { read_cave }
import ../rules/grid { members }
import ./dialog_title { DialogTitle }
import ./double_press
import ./squares { squares }

const example: Cave = read_cave(["^#^.", ".#.#", "...#", "#..#", "##.#"], high: 2, middle: 3)
  else panic("the example is drawn wrongly")

pub view HelpDialog(on.close) {
  <dialog.Dialog
    class="help"
    aria-label="How to play"
    on.close={on.close()}
    on.pointerdown={double_press.note_first_half(event)}
  >
    <DialogTitle
      title="How to play"
      detail="Nobody can enter the cave, but you can listen to it."
      on.close={on.close()}
    />
    <div class="tides">
      for tide in Tide.all { <Example tide={tide}/> }
    </div>
    <ul>
      <li>
        <strong>"Each reading counts air. "</strong>
        "It's the number of hollow cells that connect to the blowhole above the waterline, the blowhole included. Cells connect by their sides, and never through water."
      </li>
      <li>
        <strong>"Every hollow connects to the sea, "</strong>
        "which runs under the cliff. The way there may be flooded."
      </li>
      <li>
        <strong>"Fossils are rock, and glow-worms are hollows. "</strong>
        "With those, every cave has one answer, and you needn't guess."
      </li>
      <li>
        <strong>"A reading turns red "</strong>
        "only if your hollows already give it too much air (↑), or your rock leaves it too little room (↓)."
      </li>
    </ul>
    <p>
      "Click or drag to shade, and click again to rub out. Right-click for the other brush. Slide the red float to move the tide. You've finished once all the hollows are dug."
    </p>
    <p>
      <strong>"What if? starts a trial in pencil, "</strong>
      "which is hatched, and never changes your ink. The first cell that you pencil is the guess (◆), so follow where that leads. Ink in keeps all the pencil, and Drop rubs it out. Rule out rubs it out too, and inks the guess the other way. Hints are off in a trial, but What if? will act out one that has just been explained."
    </p>
    <p>
      <strong>"Auto wall shades the rock round a finished chamber. "</strong>
      "While it's on, whenever you dig the last air that a reading needs, at any tide, the unknown cells beside that air and above that waterline become rock. It takes your word for the chart, so a wrong hollow can get a wrong wall. Undo takes the wall back with its move. In a trial the wall is pencil, and Rule out never builds one."
    </p>
    <details>
      <summary>"Keys"</summary>
      <p>"On the board, the arrows move, Space shades, and Shift+Space uses the other brush."</p>
      <shortcuts.Sheet commands={keys.commands}/>
    </details>
  </dialog.Dialog>
}

// The example cave at one tide. Its chambers and its readings come from the real rules.
view Example(tide: Tide) {
  <figure>
    <svg viewBox="-0.4 0 4.8 4.95" aria-hidden="true">
      <rect x="-1" width="6" height="5" fill="#9e6140"/>
      <path d={squares(members(example.plan.hollows))} fill="#1f86ab"/>
      for index, blowhole in example.blowholes key index {
        // B's air is half see-through, so that it blends with A's wherever they share it.
        air = chamber(example.plan.hollows, example.waterline(tide), blowhole.cell)
        is_shared = index > 0 and air[example.blowholes[0].cell]
        <path
          class="air"
          d={squares(members(air))}
          fill={badge(index).color}
          fill-opacity={if is_shared { 0.5 } else { 1.0 }}
        />
      }
      <text x="0.5" y="0.72">"A"</text>
      <text x="2.5" y="0.72">"B"</text>
      <rect x="-1" y={example.waterline(tide)} width="6" height="5" fill="#0f4670" opacity="0.45"/>
    </svg>
    <figcaption>"{tide.title} tide" <small>{readings(tide)}</small></figcaption>
  </figure>
}

fn readings(tide: Tide) -> Text {
  "A: {example.blowholes[0].reading.at(tide)}, B: {example.blowholes[1].reading.at(tide)}"
}
