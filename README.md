# The Breathing Sea Cave

This is a logic puzzle for the browser, in which you work out the shape of a cave that nobody can enter. Blowholes along a cliff lead into it, and each one reports how many cells of air connect to it at low, middle and high tide. From those *readings* you chart the rock and the hollows. A solved cave sighs and spouts, and each chamber sounds a note that's tuned by its size. There are 24 caves, and your charts are kept in the browser.

The counting, the flags and the hints' reasoning are proved. The page that shows them is only tested. [What's proved and what's tested](#whats-proved-and-whats-tested) has the details.

## Running it

You need Stet, whose pages are experimental, and Node 22.15 or later. The page's tests also need Chromium.

    stet run --watch    # serves it at http://127.0.0.1:8080
    stet test           # runs the tests
    stet test --scripts # also runs the scripts in test/
    stet prove          # proves the claims
    stet release        # writes the site to site/dist

## How to play

- Click or drag to shade with the Hollow or the Rock brush, and click again to rub out. The right button, or Shift, uses the other brush.
- Slide the red float to move the tide. Each chamber glows in its blowhole's color, and the blowhole keeps a tally of its air.
- Press a number on a sign, and bubbles show where that air could still go.
- Hint rings a cell. Press it again for the reason, with small marks on any cells that the wrong mark would force, and again to make the move.
- What if? starts a trial in pencil. Follow a guess to where it leads, and then Ink in, Drop or Rule out.
- Turn on Auto wall, and the rock round each chamber that you finish is shaded for you.
- The arrows and Space work on the board, and 1, 2 and 3 set the tide. The page's How to play lists the other keys.

### Your first cave

The game opens on The Twins, at high tide. Cells are given as (row, column), counting from 1 at the top left. Blowhole A is at (1, 2) and reads 2, and B is at (1, 4) and reads 4.

| Do this | The page says |
|-|-|
| Click (2, 2), under A, to dig it. | 1 of 6 readings met. |
| Click (2, 3), which is one cell too many. | A reads 2 at high tide, but 3 cells of air already reach it. |
| Right-click (2, 3) to make it rock. | 1 of 6 readings met. |
| Press Hint, which rings (1, 1). | The ringed cell can be worked out from the high tide readings. |
| Press Explain. | It's rock. If it were hollow, A would have 3 cells of air at high tide, but it reads 2. |
| Press Shade it, and then dig (2, 4), (2, 5) and (1, 5). | 2 of 6 readings met. |
| Dig (3, 2), (3, 3) and (3, 4). | 4 of 6 readings met. |
| Dig (4, 4) and (4, 5), which lead to the sea. | Charted! The cave breathes with the sea. Slide the tide to make it spout. |

## Rules that must always hold

The first three come from SPEC.md. The sections after these explain their words.

1. A reading counts exactly the hollow cells that connect to its blowhole above the waterline.
2. Every hollow connects to the sea.
3. A reading is flagged only when the settled air exceeds it or the possible air falls short.
4. Pencil never changes ink. Whatever is shaded in a trial, and across reloads and tabs, Drop leaves exactly the chart that the trial began with.
5. In a trial, a reading is flagged or a hollow is marked as cut off exactly when it would be if the pencil were ink.
6. Rule out changes just one cell of ink: the guess, to the opposite mark. So it never builds a wall.
7. A wall only turns unknown cells to rock.
8. If the chart has no mistake in it, a wall adds none.
9. With Auto wall off, no move builds a wall.
10. The picture always comes back to showing your whole chart, whatever the browser did to its canvases. It's repainted as soon as the browser restores one, with less motion too.
11. While the board has the keyboard, an outline shows which cell Space would shade, and it goes inside a hint's ring. After a click, the outline waits for the first key in the ordinary look, and shows at once in high contrast.
12. A key that's off does nothing at all, so it neither ends a stroke nor puts a hint away.

## The other rules

### Charts

- Cells connect by their sides. A blowhole's own cell counts, and air connects to the sky only at a blowhole.
- *Settled* air goes through the cells that you've shaded hollow. *Possible* air goes through all that you haven't shaded rock. Readings are judged at all three tides, wherever the slider is.
- The sea runs under the cliff. The row above it, which is always flooded, is *given*, as are the cells with fossils (rock) and glow-worms (hollow).
- A hollow that your rock has cut off from the sea gets a mark of its own, and that doesn't flag a reading.
- A cave is solved once your hollows obey rules 1 and 2, and you've let go of the brush. What's still unknown then becomes rock. The cave stays charted in the atlas when you play it again.

### Undo and Start over

- Undo and Redo, and their keys, are off while there's nothing to undo or to redo. A stroke counts as a move once it has shaded something, so it can be undone and leaves nothing to redo. Both keys work in a solved cave.
- Undo doesn't outlast a reload, a change of cave, or a move that another tab makes in the same cave.
- Start over needs some ink or pencil. It clears both, and ends any trial.
- Start over asks first, and the game's keys do nothing while it's asking. It clears only the chart that it asked about, so the question closes if another tab changes that. Keeping the chart keeps Undo, Redo and any hint too. Chart it again, in a solved cave, doesn't ask.

### Trials

- What if? (W) starts a *trial* in an unsolved cave that has none. Marks that were made outside it are *ink*. Strokes and keys then shade and rub out in *pencil*, and treat ink as they treat what's given. The page counts ink and pencil together. Hint and its key are off.
- While there's no *guess*, the next cell to be pencilled becomes it, even one that's only shaded the other way. It stays the guess until it's rubbed out.
- Starting a trial puts any hint away. If a hint's reason is on show, the ringed cell becomes the guess, shaded the wrong way, and the small marks are pencilled in. If nothing is then flagged or cut off, the reason's sentence stays as the remark, until whatever would put a hint away.
- Ink in (I) turns the pencil to ink, and so does a move that solves the cave. Drop (D) rubs it out. Rule out (R) rubs it out and inks the guess the other way. It needs a guess, and never consults the real cave.
- Starting a trial and ending it are each one move for Undo and Redo. A stroke that's under way ends first.
- Pencil is hatched, and the guess has a diamond. In a trial the board has a tag under it, and the three endings take the place of Hint and What if?, which have a row of their own in a narrow window. The board stays put when a trial starts or ends.

### Auto wall

- To *wall* a reading is to shade as rock every unknown cell that shares a side with its settled air and is above its tide's waterline.
- While Auto wall is on, a move that turns a cell hollow also walls each reading that's met after the move and wasn't before, at all three tides. It goes by the chart, and never consults the real cave.
- The wall is part of its move, for Undo and Redo. Those two never build a wall, and nor does starting a trial.
- A stroke is judged when it ends, against the chart from before it and by the switch as it is then. One that's ended by a key gets its wall before the key acts.
- In a trial, the wall is pencil. Once it's built, a wall is ordinary rock, which can be rubbed out, and stays if the hollow is rubbed out.
- The switch is off at first. Every cave and tab shares it, and it outlasts a reload. Switching it isn't a move, so it doesn't shade, end a stroke or put a hint away.
- The switch is in the dock, so a solved cave doesn't show it. Its key (A) still works there, as the brush's does, and holding the key switches it once.

### Saving and other tabs

- The *logbook* has each cave's chart and trial. A trial is saved with its guess, even if it's empty, and to other tabs it's part of the chart. Pencil makes a cave Begun, and an empty trial doesn't.
- A reload opens the cave that was last chosen in any tab, but see Limits.
- If a press to end a trial finds that another tab has changed the chart, it shows that chart and ends nothing. Likewise, a press that was meant as pencil shades nothing if the trial turns out to be over.
- A logbook that can't be read starts afresh, with no message. An unknown symbol in a chart's ink loses only its own cell.
- A saved trial is dropped, and the ink stays, if it has the wrong length, an unknown symbol, two guesses or pencil over ink, or if the cave is solved with or without its pencil. The page never saves such a trial.

### The tide

- A press on the float, even while it's gliding, leaves the tide alone until it's dragged. A press on the slider's other parts, such as a name, sets the tide whose waterline is nearest. One on the pole's top or foot, beyond the slider's ends, leaves the tide alone.
- Any press or drag on the pole, its names or its float gives the slider the focus, without scrolling the page.
- A solved cave's sea waits while the float is held, and for six seconds more.

### Keys, presses and the focus

- The keyboard's place, or *cursor*, is the cell that Space would shade. When a cave opens, that's its first cell that isn't given, reading by rows. Choosing the cave that's already open puts a hint away, but keeps the place and the brush.
- The place moves to a cell that's pressed. It also moves to one when a hint first rings it, though the focus stays where it was.
- If a focused button goes, the focus passes to Drop in a trial, to What if? outside one, and to the way onward in a solved cave.
- The second half of a double click or tap in a dialog doesn't reach the board. A double click or tap on a trial's button acts once, but each press of Enter counts, however quick.

### Seeing and hearing

- A cell's label tells of pencil, the guess, a cut-off mark, a hint's ring, a small mark and a bubble, in that order, just while the canvas shows them there.
- In a window that's too short for cells of about 20 pixels, the page scrolls. It follows the keyboard's place while the keys are in use on the board, but never during a stroke.
- In a high contrast theme, light or dark, every control can be read, and shows whether it's chosen, disabled or focused. What's chosen is filled in, and a disabled button loses its border. The scene keeps its colors, and a flagged reading stays red.
- If your device asks for less motion, the scene is still, and a solved cave waits for you to move the tide.
- Sound starts once the first click or key press after a load is over, so a first stroke may be silent. See Limits too.

## Limits

Three rare bugs are known.

- Choosing the cave that's already open isn't remembered over another tab's choice, so a reload opens the other tab's cave.
- Space during the stroke that solves a cave can rub its cell out. The cave still counts as charted.
- Sound can start late if Shift or Escape is the first key after a load. Clicks in the next two seconds or so don't start it.

Nobody has listened to the sound, or tried the page with a screen reader, on a real phone, in a real device's high contrast theme, or in any browser but Chromium.

## What's proved and what's tested

Rules 1 to 9 are proved of the functions that count, judge and change a chart, and so is the reasoning behind each hint. It's only tested that a click or a key calls the right function, that the page shows and stores its answer, and that each of the 24 caves has just one solution. Rules 10 to 12 are only tested.

### Proved

These hold for every cave and every chart, of calls that return, so a panic or an endless search isn't ruled out. "Connects" is defined once, in rules/flood.stet, as a walk between cells that share a side.

- **Caves.** A cave is the one that was drawn, and its readings obey rule 1. None of them is 0, and no air passes through the sky. Rule 2 and the blowholes' places are checked as each cave is made, and only a drawing that breaks those or is malformed is refused.
- **Flags.** A reading is flagged exactly as rule 3 says, and a hollow is marked as cut off exactly when rock walls it off from the sea. Neither happens while the chart can still be finished rightly.
- **Solving.** A chart counts as solved exactly when its hollows obey rules 1 and 2, and the real cave always does. Filling in the rock leaves it solved.
- **What's picked to be shown.** Each count is its own blowhole's, at the tide that's asked for, and the count of readings met is right. Chambers, bubbles and the other symbols are in just the cells that call for them. A flag at the present tide is explained before any other. The keyboard starts on the first cell that isn't given.
- **Shading.** A given cell can't be shaded over, even by a saved chart that was edited by hand. Apart from its wall, a stroke only turns one kind of mark into one other.
- **Trials.** A trial begins only in an unsolved cave, and no shading changes its ink. The guess is always in pencil, and stays until it's rubbed out. Each ending leaves just the chart that the rules above give, and acting out a reason gives just the chart in which that finds its clash.
- **Finishing a move.** This step builds exactly the wall that the rules above give, and inks a trial in exactly when the cave is solved. The wall is rock in every way of finishing the chart that gives the readings.
- **The logbook.** Ink comes back as it was written, whatever has become of its trial, and so does a trial in an unsolved cave. Writing one cave leaves the others alone, charts it only if its ink solves it, and never uncharts it.
- **Hints.** A hint points to a cell that's shaded otherwise than in the real cave, if there is one. Otherwise, any cell that it deduces is shaded that way in every right answer that agrees with your chart. Its move always changes the chart, and neither makes a mistake nor rubs out a right mark.
- **Reasons.** A reason's blowholes, tide and numbers are true of your chart with the wrong mark and the small marks in it, and they do clash. Each small mark is forced by the wrong mark, and what a chamber "would need" is never overstated.
- **The solver.** If it leaves no cell of a cave unknown, the cave has no other answer.

### Only tested

- **The atlas.** The solver finishes each of the 24 caves, so each has one answer. Calling a cell a mistake relies on that. There's always a hint to give, and each cave has a cell to shade and room for its signs.
- **The helpers that the claims share with the code.** These give a cell's row and column, the size of a set, a tide's waterline or reading, and a chart's ink and guess. So reports, walls and trials are also compared with plain models. The logbook's symbols and order of cells are held to saved samples.
- **The wording.** A plain model recounts the sentence of every deduction on the solver's way through the 24 caves and through random ones. Each tip fits a small phone, but whether it's true was judged by reading it.
- **The moves.** Tests cover which cells a stroke crosses and in what order, Undo, Redo, Start over and the choice of the next cave. They find that strokes, Space and hints take the finishing step, with the right switch and chart, and that other moves don't. Every shortcut is compared with a plain model of when it's off.
- **The game's state.** After each event, the seven `tested claim`s in play.stet check that hints and Start over's question suit the chart on show, that a trial is never shown as solved, and that the chart is the one in the logbook.
- **Saving.** Tests cover JSON and the browser's storage, spoiled charts and trials, when a cave is Begun, and two tabs at once.
- **The controls.** Tests cover the signs, remarks and dialogs, the pointer, touch and keys, the pole, double presses, the focus, and the fit in windows from 320 pixels wide. One plays the first cave as it's shown above.
- **The picture.** Tallies and cut-off marks are read back as text. The shading, colors and other symbols are checked at sample pixels, and the rest by eye. Scripts reset Chromium's graphics, and judge screenshots in its high contrast themes. The page relies on the browser to say that it has restored a canvas.
- **The sound.** Tests check which sounds are asked for, that the speaker is woken, and that the pitches are those of the solved cave's chambers.

## The code

| In site/src | What it has |
|-|-|
| rules/ | These are the rules, the solver and the caves, with no vars or views. Start at cave.stet and chart.stet, and then survey.stet, which makes every change to a chart. |
| play.stet, breath.stet, keys.stet | These have the game's state, and the moves that change it. |
| remarks.stet, words.stet | These choose and word what the page says. |
| views/ | These are the signs, the tools, the dialogs, and the unseen board and slider that lie over the canvas. |
| scene/ | This is the painting. Its text goes through a port, so that tests can read it. |
| sound/ | This is the synthesizer. |

Tests lie beside the file that they test, or in a file that's named for their subject, such as saving.tests. The page tests share the helpers in player.tests. The scripts in test/ are for what a page test can't ask of the browser, such as a graphics reset or high contrast. To run one by itself, run `stet build`, and then `SITE=site/tmp/site node test/keyboard_place.mjs`.

To add a cave, draw it in rules/atlas.stet, and the tests will say whether it can be deduced.

The page uses Stet's look, its switch, icons, dialog, tooltips, shortcuts and extra/undo. It leaves extra/data_table, since each sign has to stand over its own blowhole and there's nothing to sort, and widgets/range_slider, since the tide has one handle. Start over draws a `dialog.Dialog` and doesn't call `dialog.confirm`, which gives no way to note a press for the board's double-press rule. It leaves extra/gestures, since a drag shades and never pans, widgets/list_keys, since the cursor moves in two directions, and widgets/toasts, since a remark has to stay until the chart changes.
