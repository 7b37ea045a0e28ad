# The Breathing Sea Cave

A logic puzzle on a 2D canvas. Blowholes along a cliff lead into a cave that nobody can enter. Each one reports how many cells of air connect to it at low, middle and high tide, and from that you chart the rock and the hollows. A solved cave sighs and spouts, and each chamber sounds a note that's tuned by its size. There are 24 caves, and your charts are kept in the browser.

    stet run --watch    # serves it at http://127.0.0.1:8080
    stet test           # most of the page's tests need Chromium
    stet prove
    stet release        # writes the site to site/dist

It's written in Stet, whose pages are experimental. It needs Node 22.15 or later to build, and has only been tried in Chromium.

## How to play

- Click or drag to shade with the Hollow or the Rock brush, and click again to rub out. The right button, or Shift, uses the other brush.
- Slide the red float to move the tide. Each chamber glows in its blowhole's color, and the blowhole keeps a tally of its air.
- Press a number on a sign to see where that air could still go.
- Hint points to a cell. Press it again for the reason, and again to make the move.
- The arrows and Space work on the board, and 1, 2 and 3 set the tide. How to play lists the other keys.

## The rules

These come from SPEC.md.

1. A reading counts exactly the hollow cells that connect to its blowhole above the waterline.
2. Every hollow connects to the sea.
3. A reading is flagged only when the settled air exceeds it or the possible air falls short.

The brief left these open, so they're this page's choices.

- Cells connect by their sides. A blowhole's own cell counts. Air connects to the sky only at a blowhole.
- *Settled* air goes through the cells that you've shaded hollow. *Possible* air goes through all that you haven't shaded rock. Readings are judged at all three tides, wherever the slider is.
- The sea runs under the cliff. The row above it, which is always flooded, is given, as are the cells with fossils (rock) and glow-worms (hollow).
- A hollow that your rock has cut off from the sea gets a mark of its own, and that doesn't flag a reading.
- A cave is solved once your hollows obey rules 1 and 2, and you've let go of the brush. What's still unshaded then becomes rock.
- A cave stays charted in the atlas when you play it again. Undo doesn't outlast a reload, a change of cave, or a move that another tab makes in the same cave.
- If your device asks for less motion, the scene is still, and a solved cave waits for you to move the tide.

## What's proved

"Connects" is defined once, in site/src/rules/flood.stet, as a walk between cells that share a side. The flood fill is proved to find just those cells. On top of that, for every cave and every chart:

- A cave's readings obey rule 1, and its hollows obey rule 2. The second is checked as each cave is made, and a cave is refused only if it breaks it.
- A reading is flagged exactly as rule 3 says. So it's never flagged while there's some way to finish the chart that would give it.
- No hollow is marked as cut off while there's a way to finish that joins them all to the sea.
- A chart counts as solved exactly when its hollows obey rules 1 and 2, and the real cave always does.
- The report that the signs are drawn from has each blowhole's own counts at each tide.
- A given cell can't be shaded over, even by a saved chart that was edited by hand.
- When a hint deduces a cell, every right answer that agrees with your chart has that cell shaded that way.
- If the solver leaves no cell of a cave unknown, the cave has no other answer.

## What's only tested

- That the solver does finish each of the 24 caves, which with the last proof shows that each has one answer. A hint that points out a mistake relies on that.
- The one-line helpers that the claims share with the code: a cell's row and column, the size of a set, and picking a tide's waterline or reading. Tests compare their results with counts made by hand.
- That there's always a hint to give, and the wording and numbers of its reasons.
- Reading a cave's drawing, brush strokes, undo, saving, and grouping the air into colored chambers.
- The page: what the signs and remarks say, the pointer, touch and keys, two tabs at once, and the fit on a phone. The canvas is checked at sample pixels, and the rest of it, such as the text that's drawn there, only by eye.
- Which sounds are asked for, and their pitches. Nobody has listened to them, or tried the page with a screen reader.

## The code

| In site/src | What it has |
|-|-|
| rules/ | The rules, the solver and the caves, with no vars or views. Start at cave.stet and chart.stet |
| play.stet, breath.stet, keys.stet | The game's state, and the moves that change it |
| words.stet | What the page says about a chart |
| views/ | The signs, the tools, the dialogs, and the unseen board that lies over the canvas |
| scene/ | The painting |
| sound/ | The synthesizer |

The caves were found by a throwaway search that isn't in this project, and then picked by hand. To add one, draw it in rules/atlas.stet, and the tests will say whether it can be deduced.

The page uses Stet's look, icons, dialog, tooltips, shortcuts and extra/undo. It leaves extra/data_table, since each sign has to stand over its own blowhole and there's nothing to sort, and widgets/range_slider, since the tide has one handle. It leaves extra/gestures, since a drag shades and never pans, widgets/list_keys, since the cursor moves in two directions, and widgets/toasts, since a remark has to stay until the chart changes.
