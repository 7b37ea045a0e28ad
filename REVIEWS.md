# Reviews

## 2027-01-09, after Auto wall

Three small bugs. None loses a chart, or gives a wrong count, flag, wall or hint. Places are (row, column), from 1.

### What was tried

All of it was on the release build, in Chromium.

- About 4,000 random clicks, strokes, keys, hints, trials, Undos and reloads across the 24 caves. After each, the labels and flags were compared with a separate model of the rules, walls and trials. They never differed.
- Solving every cave by hints alone, with Auto wall on. None of the 1,025 hints was missing, took half a second, or overflowed the remark at 320 pixels.
- Keys in mid-stroke and behind dialogs, two buttons or fingers at once, double taps, turning the phone in mid-stroke, two tabs, and leaving the page and coming Back.
- Storage that's full, and a logbook that's cut short or edited.
- The fit of three caves in 120 window sizes, in a trial and out of one.

Not tried: other browsers, a real phone, a screen reader, or listening to the sound.

### Bugs, worst first

1. **A reload can open a cave that wasn't the last one chosen.**
   - Input: open two tabs on The Twins. In the second, press Caves and choose Limpet Hole. In the first, press Caves and choose The Twins, dig (2, 2), and reload.
   - Right answer: The Twins. README.md says "A reload opens the cave that was last chosen in any tab."
   - What it did: it opened Limpet Hole.

2. **The keys for Undo and Redo act while their buttons are off.**
   - Input: in a blank Thunder Hole, press H, H and W, so that the reason stays as the remark. Redo is disabled. Press Ctrl+Shift+Z.
   - Right answer: the reason stays. README.md says "A key that's off does nothing at all, so it neither ends a stroke nor puts a hint away."
   - What it did: the remark became "0 of 12 readings met.", and hints are off in the trial. Likewise, in The Twins with nothing to undo or redo, either key puts a hint away, and Ctrl+Shift+Z ends a stroke that's under way.

3. **Space can shade a cave that has just been solved.**
   - Input: in The Twins, dig (2, 2), (3, 2), (2, 4), (3, 4), (4, 4), (1, 5), (2, 5) and (3, 3). Hold the mouse down on (4, 5), which is the last hollow. Press Space, and let go.
   - Right answer: "Charted!". The key ends the stroke, which solves the cave, and Space doesn't shade a solved cave. That's what H and W give there, and Space too in a trial.
   - What it did: it rubbed out (4, 5), and said "4 of 6 readings met." Yet Caves calls The Twins charted, and shows its answer.

### For the owner to decide

- **Should Rule out build a wall?** README.md asks this too. The ticket wants a wall from "every move that turns a cell hollow, however it's made", and an older rule says that Rule out changes just one cell of ink. In The Twins with Auto wall on, press H eleven times, and then W and R. That digs (2, 2) and meets A at high tide, but (2, 1) and (2, 3) stay unknown, where a twelfth H would have walled them. Later digging doesn't make up for it, since the reading is already met. Rule out is the usual way to finish a trial, so a player with both features will meet this.
- **Should the page say when it can't read the logbook?** With the logbook cut short, or one chart in it changed to a number, every cave starts blank without a word, and the next move saves a new logbook. The old text is kept under the storage key `sea-cave.unread`, where a player wouldn't find it. This took editing by hand.
- **Should a quick second Enter on a trial's button count?** A double click or tap acts once. But Enter twice on What if? starts a trial and drops it, since the focus has passed to Drop, and any reason that was on show is gone.
