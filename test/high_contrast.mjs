#!/usr/bin/env node
// The game can be played by keyboard in a high contrast theme.
import assert from "node:assert/strict"
import test from "node:test"
import { effectOf, isOutline, isReadable, themes, withTheme } from "./support/contrast.mjs"

const button = label => `button[aria-label='${label}']`

async function tabToBoard(tab) {
  for (let presses = 0; !await tab.run(() => document.activeElement.role === "grid"); presses++) {
    assert.ok(presses < 30, "Tab never reached the board")
    await tab.press("Tab")
  }
}

for (const theme of themes) {
  test(`in a ${theme} theme, the cell that Space digs is outlined`, () => withTheme(theme, async tab => {
    await tab.goTo("Limpet Hole")
    await tabToBoard(tab)
    await tab.press("ArrowDown", "ArrowDown", "ArrowRight", " ")
    const [dug] = await tab.boxes("[aria-label='Row 3, column 2: hollow']")
    assert.ok(isOutline(await effectOf(tab, () => document.activeElement.blur()), dug, 4))
  }))

  test(`in a ${theme} theme, the icon buttons can be read`, () => withTheme(theme, async tab => {
    await tab.press(..."hhh")
    const unreadable = []
    for (const label of ["Undo", "Redo", "Start over", "Sound"]) {
      if (!await isReadable(tab, button(label))) unreadable.push(label)
    }

    await tab.choose("Sound")
    if (!await isReadable(tab, `${button("Sound")}[aria-pressed=false]`)) unreadable.push("Sound, off")
    assert.deepEqual(unreadable, [])
  }))
}
