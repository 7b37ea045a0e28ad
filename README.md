# The Breathing Sea Cave

A logic puzzle on a 2D canvas. Blowholes along a cliff lead into a cave that nobody can enter. Each one reports how many cells of air connect to it at low, middle and high tide, and from that you chart the rock and the hollows. A solved cave sighs and spouts, and each chamber sounds a note that's tuned by its size. There are 24 caves, and your charts are kept in the browser.

    stet run --watch    # serves it at http://127.0.0.1:8080
    stet test           # most of the page's tests need Chromium
    stet test --scripts # also runs test/, which drives Chromium itself
    stet prove
    stet release        # writes the site to site/dist

It's written in Stet, whose pages are experimental. It needs Node 22.15 or later to build, and has only been tried in Chromium.

## How to play

- Click or drag to shade with the Hollow or the Rock brush, and click again to rub out. The right button, or Shift, uses the other brush.
- Slide the red float to move the tide. Each chamber glows in its blowhole's color, and the blowhole keeps a tally of its air.
- Press a number on a sign to see where that air could still go.
- Hint points to a cell. Press it again for the reason, and again to make the move.
- What if? starts a trial in pencil. Follow a guess to where it leads, and then Ink in, Drop or Rule out.
- Turn on Auto wall, and the rock round each chamber that you finish is shaded for you.
- The arrows and Space work on the board, and 1, 2 and 3 set the tide. How to play lists the other keys.

## The rules

These come from SPEC.md.

1. A reading counts exactly the hollow cells that connect to its blowhole above the waterline.
2. Every hollow connects to the sea.
3. A reading is flagged only when the settled air exceeds it or the possible air falls short.

The brief left these open, so they're this page's choices.

- Cells connect by their sides. A blowhole's own cell counts. Air connects to the sky only at a blowhole.
- *Settled* air goes through the cells that you've shaded hollow. *Possible* air goes through all that you haven't shaded rock. Readings are judged at all three tides, wherever the slider is.
- The sea runs under the cliff. The row above it, which is always flooded, is given, as are the cells with fossils (rock) and glow-worms (hollow).
- A hollow that your rock has cut off from the sea gets a mark of its own, and that doesn't flag a reading.
- A cave is solved once your hollows obey rules 1 and 2, and you've let go of the brush. What's still unshaded then becomes rock.
- A cave stays charted in the atlas when you play it again. Undo doesn't outlast a reload, a change of cave, or a move that another tab makes in the same cave.
- A press on the float, even while it's gliding, leaves the tide alone until it's dragged. A press on the slider's other parts, such as a name, sets the tide whose waterline is nearest. A solved cave's sea waits while the float is held, and for six seconds more.
- A reload opens the cave that was last chosen in any tab, but see Limits.
- A logbook that can't be read starts afresh, with no message. The owner settled that.
- Start over asks first, and clears only the chart that it asked about: if another tab changes that chart, the question closes. Keeping the chart keeps Undo, Redo and any hint too. The game's keys do nothing while the question is up. Chart it again, on a solved cave, doesn't ask.
- A cell's label tells of pencil, the guess, a cut-off mark, a hint's ring, a small mark and a bubble, in that order, just while the canvas shows them there.
- When a cave opens, the keyboard's place is its first cell that isn't given, reading by rows. Choosing the cave that's already open leaves the place alone. It moves to a cell when a hint first rings that, and the focus stays where it was.
- The second half of a double click or tap in a dialog doesn't reach the board.
- In a window that's too short for cells of about 20 pixels, the page scrolls.
- Sound starts once the first click or key press after a load is over, so a first stroke may be silent. See Limits too.
- If your device asks for less motion, the scene is still, and a solved cave waits for you to move the tide.

### Seeing the game, and its keys

These must always hold.

- The picture always comes back to showing your whole chart, whatever the browser did to its canvases. It's repainted as soon as the browser restores one, with less motion too.
- While the board has the keyboard, an outline shows which cell Space would shade. After a click, the outline waits for the first key in the ordinary look, and shows at once in high contrast. It goes inside a hint's ring.
- A key that's off does nothing at all, so it neither ends a stroke nor puts a hint away.

The owner gave these too.

- The keys for Undo and Redo are off while there's nothing to undo or to redo. A stroke that has shaded something counts as something to undo. Both keys work in a solved cave.
- Any press or drag on the pole, its names or its float gives the slider the focus, without scrolling the page.
- In a high contrast theme, light or dark, every control can be read, and shows whether it's chosen, disabled or focused.

These are this page's choices.

- Like any move, a stroke that has shaded something leaves nothing to redo. The buttons go by the same rule as the keys.
- A press on the pole's top or foot, beyond the slider's ends, gives it the focus and leaves the tide alone.
- In a window that scrolls, the page follows the keyboard's place while the keys are in use on the board, but never during a stroke.
- In high contrast the scene keeps its colors, and a flagged reading stays red. What's chosen is filled in, and a disabled button loses its border.

### Trials

Marks that are made outside a trial are *ink*. These three must always hold.

- Pencil never changes ink. Whatever is shaded in a trial, and across reloads and tabs, Drop leaves exactly the chart that it began with.
- In a trial, a reading is flagged or a hollow is marked as cut off exactly when it would be if the pencil were ink.
- Rule out changes just one cell of ink: the guess, to the opposite mark.

The owner gave these too.

- What if? (W) starts a trial in an unsolved cave that has none. Strokes and keys then shade and rub out in pencil, and treat ink as they treat what's given. All that the page counts, it counts of ink and pencil together. Hint and its key are off.
- The first cell pencilled is *the guess*, even if it's then shaded the other way. If it's rubbed out, there's none until the next cell is pencilled.
- Starting a trial puts any hint away. If a hint's reason is on show, the ringed cell becomes the guess, shaded the wrong way, and the small marks are pencilled in. If nothing is then flagged or cut off, the reason's sentence stays as the remark, until whatever would put a hint away.
- Ink in (I) turns the pencil to ink, and Drop (D) rubs it out. Rule out (R) rubs it out and inks the guess the other way. It needs a guess, and never consults the real cave.
- A move that solves the cave inks the trial in too.
- Starting a trial and ending it are each one move for Undo and Redo. A stroke that's under way ends first.
- Start over needs some ink or pencil. It clears both, and ends the trial.
- Each cave's trial is saved with its guess, even if it's empty, and to other tabs it's part of the chart. Pencil makes a cave Begun, and an empty trial doesn't. A saved trial that doesn't fit its cave or its ink is dropped, and the ink stays.
- The board stays put when a trial starts or ends. A double click or tap on a trial's button acts once, but each press of Enter counts, however quick. If a focused button goes, the focus passes to one that replaces it.

These are this page's choices.

- Pencil is hatched, and the guess has a diamond. In a trial the board has a tag under it, and the three endings take the place of Hint and What if?, which have a row of their own in a narrow window.
- While there's no guess, shading a pencilled cell the other way counts as pencilling it, so it becomes the guess.
- The focus passes to Drop in a trial, to What if? outside one, and to the way onward in a solved cave.
- Only the trial on show is ended. If the press finds that another tab has changed the chart, it shows that chart and ends nothing. Likewise, a press that was meant as pencil shades nothing if the trial turns out to be over.
- A saved trial doesn't fit if it has the wrong length, an unknown symbol, two guesses or pencil over ink, or if the cave is solved with or without its pencil. The page never saves such a trial.

### Auto wall

To *wall* a reading is to shade as rock every unknown cell that shares a side with its settled air and is above its tide's waterline. These three must always hold.

- A wall only turns unknown cells to rock.
- If the chart has no mistake in it, a wall adds none.
- With Auto wall off, no move builds a wall.

The owner gave these too.

- Auto wall (A) is a switch that's off at first. Every cave and tab shares it, and it outlasts a reload. Switching it shades nothing, and isn't a move.
- While it's on, a move that turns a cell hollow also walls each reading that's met after the move and wasn't before, at all three tides. It goes by the chart, and never consults the real cave.
- A stroke is judged when it's let go, against the chart from before it.
- The wall is part of its move, for Undo and Redo. Those two never build a wall, and nor does starting a trial.
- Rule out builds no wall, even when it turns a cell hollow.
- In a trial, the wall is pencil. Afterwards it's ordinary rock, which can be rubbed out, and stays if the hollow is rubbed out.

These are this page's choices.

- The switch is in the dock, so a solved cave doesn't show it. Its key still works there, as the brush's does, and holding the key switches it once.
- Switching it neither ends a stroke nor puts a hint away. A stroke goes by the switch as it is when the stroke ends, and one that's ended by a key gets its wall before the key acts.

## Limits

These three rare bugs are known, and the owner has chosen to leave them.

- Choosing the cave that's already open isn't remembered over another tab's choice, so a reload opens the other tab's cave.
- Space during the stroke that solves a cave can rub its cell out. The cave still counts as charted.
- Sound can start late if Shift or Escape is the first key after a load. Clicks in the next two seconds or so don't start it.

## What's proved

"Connects" is defined once, in site/src/rules/flood.stet, as a walk between cells that share a side. The flood fill is proved to find just those cells. The rest holds for every cave and every chart, of calls that return: a panic or an endless search isn't ruled out.

The proofs cover the rules, and not the page that uses them. So it's only tested that a click or a key makes the right move, and that the page shows the right chart, counts and symbols. In particular, one step *finishes a move*, by building its wall and inking in a trial that solves the cave. What that step does is proved. It's only tested that strokes, Space and hints take it, with the right switch and the right chart from before, and that Undo, Redo, What if? and Rule out don't.

**Caves**

- A cave is the one that was drawn, cell for cell, with the waterlines that it was given.
- Its readings obey rule 1, and its hollows obey rule 2.
- Each blowhole is a given hollow that's dry at high tide, so no reading is 0. They go from left to right, with at most one in a column.
- The player can only shade the cliff, above its foot. No air passes through the sky.
- The cell that's picked for the keyboard to start on is the first that isn't given, and is on the board.
- Rule 2 and the blowholes' places are checked as each cave is made. A drawing is refused only if it breaks those, or isn't a rectangle of known symbols that fits the grid with its waterlines in order.

**Charts**

- A reading is flagged exactly as rule 3 says. So it's never flagged while there's some way to finish the chart that would give it.
- A hollow is marked as cut off exactly when rock walls it off from the sea, and so never while there's a way to finish that joins them all to it.
- A chart counts as solved exactly when its hollows obey rules 1 and 2, and the real cave always does. Filling it in keeps its hollows, makes the rest rock, and leaves every reading met.
- The counts that are picked for a sign, a tally or a pressed reading are that blowhole's own, at the tide that's asked for. A pressed reading's bubbles are in just the unknown cells that its air could reach.
- The canvas and the labels share one list of symbols: hatching, the guess's diamond, cut-off marks, a hint's ring and small marks, and bubbles. It has each in just the cells that call for it.
- The count of readings met is of those whose settled air equals them. If any reading is flagged, a flagged one is picked to be explained, and that's at the present tide if there's one there.
- Each blowhole is listed in a chamber that has just the air that connects to it, and no cell is in two chambers.
- A given cell can't be shaded over, even by a saved chart that was edited by hand. Apart from its wall, a stroke only turns one kind of mark into one other.
- A chart's ink comes back from the logbook as it was written, whatever has become of its trial. Writing it leaves the other caves' charts and trials alone, charts its cave only if the ink solves it, and never uncharts one.

**Trials**

- A trial begins exactly when the cave is unsolved and has none, and its ink is then the whole chart. No shading or stroke changes that ink, and pencil never lies over it. Any other cell takes the mark that it's given.
- Drop leaves exactly that ink, and Ink in leaves ink and pencil together. Rule out leaves the ink with one cell changed: the guess, to the opposite mark. With no guess, it changes nothing.
- Every reading's counts, and so its flag, and the cut-off marks are the same as on that chart in ink.
- The guess is always in pencil. As each cell is shaded, the guess stays until it's rubbed out, and the next cell to be pencilled takes over. The order in which a stroke meets its cells is only tested.
- Finishing a move inks a trial in exactly when the cave is solved.
- Acting out a reason makes the ringed cell the guess, shaded the wrong way, and gives just the chart in which the reason finds its conflict.
- A trial comes back from the logbook with its pencil and its guess, if neither its ink nor the whole chart solves the cave. A solved cave never comes back with a trial.

**Auto wall**

- Finishing a move builds a wall just when the switch is on and the move turned a cell hollow. The wall is exactly the unknown cells that share a side with the settled air of a newly met reading and are above its waterline.
- A wall only turns unknown cells to rock.
- If the chart has no mistake once the move's own cells are shaded, the wall adds none. In fact the wall is rock in every way of finishing that chart that gives the readings.
- A trial that goes on keeps its ink and its guess, so its wall is pencil.

**Hints**

- A hint points out a mistake exactly when some cell is shaded otherwise than in the real cave, and it points to such a cell.
- When a hint deduces a cell, that cell is unknown, and every right answer that agrees with your chart has it shaded that way.
- A hint's move always changes the chart, and neither makes a mistake nor rubs out a right mark.
- A reason's blowholes, tide and numbers are true of your chart with the wrong mark and the small marks in it, and they do conflict.
- What a chamber "would need" is never overstated. However that chart is finished, it takes at least that much air above the line to give the next higher tide's readings, and at least that much below it to reach the water.
- Each small mark is in an unknown cell of its own, and is forced: once the wrong mark is in, shading that cell the other way would give a conflict at once.
- If the solver leaves no cell of a cave unknown, the cave has no other answer.

## What's only tested

- That the solver does finish each of the 24 caves, which with the last proof shows that each has one answer. Calling a cell a mistake relies on that.
- That each of them has a cell to shade, and at most five blowholes, with room for their signs.
- That there's always a deduction to give on a chart that has no mistakes.
- The wording. A plain model recounts the sentence of every deduction on the solver's way through the 24 caves and through random ones. It also finds that what a chamber "would need" is no looser than counting gives.
- That each tip fits a small phone, and gives no order to shade a cell. Whether a tip is true was judged by reading it.
- The one-line helpers that the claims share with the code: a cell's row and column, the size of a set, and picking a tide's waterline or reading. Reports and walls are compared with the same model, which uses none of them. The logbook's claims share its symbols and its order of cells, which tests hold to saved samples. The trials' claims share the picking of a survey's ink and guess, which are compared with a model that keeps ink and pencil on separate sheets.
- That the hint on show and Start over's question are about the chart on show, that a trial has no hint but the sentence of a reason that it acts out, and is never shown as solved, and that the chart belongs to the open cave and is the one in the logbook. These are the seven `tested claim`s in play.stet, which the page's tests check after each event.
- Which cells a stroke crosses and which mark it replaces, undo, choosing the next cave, and the logbook's trip through JSON and the browser's storage.
- The page: that the views ask for the right blowhole and tide, what the signs and remarks say, the pointer, touch and keys, double presses, two tabs at once, and the fit in windows from 320 pixels wide. On the canvas, the tallies and the cut-off marks are read back as text, with their cells and colors. The shading, the chambers' colors, the ring, the bubbles and the small marks are checked at sample pixels, and the rest only by eye.
- Trials on the page: their buttons and keys, Undo and Redo, other tabs, the focus, and that the board stays put. Also that a saved trial is dropped if it's misspelled or lies over ink, and when a cave counts as Begun.
- That a key that's off does nothing. Every shortcut is compared with a plain model of when it's off, and with its button.
- When a reason that's acted out stays as the remark, and what puts it away.
- Auto wall on the page: its switch and key, reloads and other tabs, when a stroke is judged, and that a wall is undone with its move.
- That pencil and the guess show by light and dark alone, wet and dry, in cells of 20 pixels and of 47. Whether that's "at a glance" was judged by eye.
- That Start over clears nothing until you agree, where the keyboard's place goes, and that it stays in sight.
- That a press on the float keeps the tide, and one on a name sets it. Their edges are found in the canvas's pixels and pressed, for each spacing of the waterlines in three windows. Also that a press on each part of the pole gives the slider the keys.
- That the labels tell of just the symbols on the canvas. Every cell's label is compared with its pixels, in three caves.
- That the picture comes back. One script ends Chromium's graphics process, and another wipes each choice of the canvases in each order. The page relies on the browser to say that it has restored a canvas.
- High contrast, in Chromium's own light and dark themes. Scripts judge screenshots of each kind of control on each screen, and of the keyboard's place on every cell of one cave. Nobody has tried a real device's theme.
- Which sounds are asked for, that the speaker is woken for them, and that their pitches are those of the solved cave's chambers. Nobody has listened to them, or tried the page with a screen reader.

## The code

| In site/src | What it has |
|-|-|
| rules/ | The rules, the solver and the caves, with no vars or views. Start at cave.stet and chart.stet |
| play.stet, breath.stet, keys.stet | The game's state, and the moves that change it |
| words.stet | What the page says about a chart |
| views/ | The signs, the tools, the dialogs, and the unseen board and slider that lie over the canvas |
| scene/ | The painting. Its text goes through a port, so that tests can read it |
| sound/ | The synthesizer |

The scripts in test/ are for what a page test can't ask of the browser: a graphics reset, and high contrast. To run one by itself, `stet build` and then set `SITE=site/tmp/site` for it.

The caves were found by a throwaway search that isn't in this project, and then picked by hand. To add one, draw it in rules/atlas.stet, and the tests will say whether it can be deduced.

The page uses Stet's look, its switch, icons, dialog, tooltips, shortcuts and extra/undo. It leaves extra/data_table, since each sign has to stand over its own blowhole and there's nothing to sort, and widgets/range_slider, since the tide has one handle. Start over draws a `dialog.Dialog` and doesn't call `dialog.confirm`, which gives no way to note a press for the board's double-press rule. It leaves extra/gestures, since a drag shades and never pans, widgets/list_keys, since the cursor moves in two directions, and widgets/toasts, since a remark has to stay until the chart changes.
