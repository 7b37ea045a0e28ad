# Reviews

## 2027-01-09, after Auto wall

Three small bugs. None loses a chart, or gives a wrong count, flag, wall or hint. Places are (row, column), from 1.

### What was tried

All of it was on the release build, in Chromium.

- About 4,000 random clicks, strokes, keys, hints, trials, Undos and reloads across the 24 caves. After each, the labels and flags were compared with a separate model of the rules, walls and trials. They never differed.
- Solving every cave by hints alone, with Auto wall on. None of the 1,025 hints was missing, took half a second, or overflowed the remark at 320 pixels.
- Keys in mid-stroke and behind dialogs, two buttons or fingers at once, double taps, turning the phone in mid-stroke, two tabs, and leaving the page and coming Back.
- Storage that's full, and a logbook that's cut short or edited.
- The fit of three caves in 120 window sizes, in a trial and out of one.

Not tried: other browsers, a real phone, a screen reader, or listening to the sound.

### Bugs, worst first

1. **A reload can open a cave that wasn't the last one chosen.**
   - Input: open two tabs on The Twins. In the second, press Caves and choose Limpet Hole. In the first, press Caves and choose The Twins, dig (2, 2), and reload.
   - Right answer: The Twins. README.md says "A reload opens the cave that was last chosen in any tab."
   - What it did: it opened Limpet Hole.

2. **The keys for Undo and Redo act while their buttons are off.**
   - Input: in a blank Thunder Hole, press H, H and W, so that the reason stays as the remark. Redo is disabled. Press Ctrl+Shift+Z.
   - Right answer: the reason stays. README.md says "A key that's off does nothing at all, so it neither ends a stroke nor puts a hint away."
   - What it did: the remark became "0 of 12 readings met.", and hints are off in the trial. Likewise, in The Twins with nothing to undo or redo, either key puts a hint away, and Ctrl+Shift+Z ends a stroke that's under way.

3. **Space can shade a cave that has just been solved.**
   - Input: in The Twins, dig (2, 2), (3, 2), (2, 4), (3, 4), (4, 4), (1, 5), (2, 5) and (3, 3). Hold the mouse down on (4, 5), which is the last hollow. Press Space, and let go.
   - Right answer: "Charted!". The key ends the stroke, which solves the cave, and Space doesn't shade a solved cave. That's what H and W give there, and Space too in a trial.
   - What it did: it rubbed out (4, 5), and said "4 of 6 readings met." Yet Caves calls The Twins charted, and shows its answer.

### For the owner to decide

- **Should Rule out build a wall?** README.md asks this too. The ticket wants a wall from "every move that turns a cell hollow, however it's made", and an older rule says that Rule out changes just one cell of ink. In The Twins with Auto wall on, press H eleven times, and then W and R. That digs (2, 2) and meets A at high tide, but (2, 1) and (2, 3) stay unknown, where a twelfth H would have walled them. Later digging doesn't make up for it, since the reading is already met. Rule out is the usual way to finish a trial, so a player with both features will meet this.
- **Should the page say when it can't read the logbook?** With the logbook cut short, or one chart in it changed to a number, every cave starts blank without a word, and the next move saves a new logbook. The old text is kept under the storage key `sea-cave.unread`, where a player wouldn't find it. This took editing by hand.
- **Should a quick second Enter on a trial's button count?** A double click or tap acts once. But Enter twice on What if? starts a trial and drops it, since the focus has passed to Drop, and any reason that was on show is gone.

## 2027-01-09, a second look

Four more bugs, in what's drawn, what's heard and where the focus goes. None loses a chart, or gives a wrong count, flag, wall or hint. The program hasn't changed since the review above, so its three bugs are still open.

### What was tried

All of it was on the release build, in Chromium, and where the review above didn't look.

- Hints on 168 part-done charts that hints wouldn't have led to: rock alone, the bottom rows alone, the upper hollows alone, and right marks at random. All 1,326 came with a ring and a reason, and the slowest took 0.14 seconds.
- The browser's own troubles and settings: a graphics reset, blocked storage, high contrast, larger fonts, a scroll bar at 320 pixels, and windows as short as 200.
- Caps Lock, French and Russian layouts, held keys, and the game's keys while the switch or the slider has the focus or a focused button has been disabled.
- Double clicks and taps across Next cave and Chart it again, including where Auto wall's switch takes their place.
- The sound as it reaches the speaker, under the browser's rule against autoplay. It doesn't clip, even when the tide is flipped quickly. A solved cave's memory stayed level over five minutes.
- Each cave's tip, for its sense and its fit.

Not tried: other browsers, a real phone, a screen reader, or listening to the sound.

### Bugs, worst first

1. **After the browser resets its graphics, the cliff and all its rock are gone.**
   - Input: in Limpet Hole, press H 24 times. Then have the browser lose and restore its canvases, as it does when its graphics process restarts. This was done by DevTools' `Browser.crashGpuProcess`, with the 2D canvas accelerated (`--use-angle=swiftshader --ignore-gpu-blocklist --enable-gpu`).
   - Right answer: the same picture as before, since the browser gave the canvases back and the chart hasn't changed.
   - What it did: the sky, sea, paper and hollows came back, but the cliff didn't. Cells shaded as rock looked like sky or water, and the lighthouse hung in the air. It stayed so through a change of tide and another move, until the window was resized. With less motion asked for, the whole canvas was still blank ten seconds after the reset.

2. **In high contrast, the keyboard's place can't be seen.**
   - Input: turn on a high contrast theme (tried by emulating `forced-colors: active`). In Limpet Hole, Tab to the board, and press Down, Down and Right.
   - Right answer: the cell that Space would shade is outlined, as it is otherwise. README.md says "The arrows and Space work on the board".
   - What it did: nothing showed the place, or that the board had the focus, in a light theme or a dark one. In the light one, Undo, Redo and Start over were also all but invisible on the dark dock. In the dark one, so was the Sound button while it was on.

3. **A click on the tide pole doesn't give the slider the keys.**
   - Input: in The Twins, click (2, 2), click Middle on the pole, and press Up.
   - Right answer: high tide. tide_slider.stet says that a click gives the slider the focus, and pole.tests has "the slider's keys go on from a click on the pole".
   - What it did: the tide stayed at middle, and the focus stayed on the board. Dragging the float did the same, and so did a click as the first thing after a load. That test passes, but it has typed in the slider before it clicks.

4. **The sound doesn't start if Shift or Escape was pressed just before the first clicks.**
   - Input: open The Twins in a new tab, hold Shift, and within a second click (1, 1) and (2, 1). Wait five seconds, let go of Shift, and click (1, 3).
   - Right answer: the second and third clicks are heard, as they are without Shift. README.md says "Sound starts once the first click or key press after a load is over, so a first stroke may be silent."
   - What it did: all three were silent, with Sound shown as on. The fourth was heard.

### For the owner to decide

- **Should the tip in Otter's Stair be reworded?** It says "Subtract one reading from the next to see how much air a falling tide uncovers." A reads 2 at high tide and 10 at middle, but only 5 of those 8 cells come out of the water. The other 3 are B's chamber, which was dry already. Of the 10 that C gains, 6 come out of the water, and 4 are a dry pocket. A player who takes the difference as the hollows between the two waterlines gets a wrong number for every blowhole in that cave.
