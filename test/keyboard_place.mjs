#!/usr/bin/env node
// While the board has the keyboard, the player can see which cell Space would shade.
import assert from "node:assert/strict"
import test from "node:test"
import { lessMotion, withGame } from "./support/chromium.mjs"
import { effectOf, isOutline, themes, withTheme } from "./support/contrast.mjs"
import { boldness, changed } from "./support/picture.mjs"

const blur = () => document.activeElement.blur()
const ringSize = pixels => pixels.filter(({ color: [red, green, blue] }) => red > 230 && green > 180 && blue < 80).length

// Otter's Stair has sky, blowholes and fossils, and the hints add rock, hollows and a ring.
// Returns the cells on which the outline can't be seen, or leaves less than that share of the ring.
async function faultsOnEveryCell(tab, ringShare) {
  await tab.resize(320, 512)
  await tab.goTo("Otter's Stair")
  await tab.press(..."h".repeat(46), "2")
  await tab.run(blur)
  const [board] = await tab.boxes("#board"), cells = await tab.boxes("[role=gridcell]"), labels = await tab.labels()
  const plain = await tab.pixels(board), columns = Math.round(board.width / cells[0].width), faults = []
  assert.ok(ringSize(plain) > 50)
  await tab.tabToBoard()
  await tab.press(...Array(cells.length / columns).fill("ArrowUp"), ...Array(columns).fill("ArrowLeft"))
  for (const [i, cell] of cells.entries()) {
    // No one color stands out on both paper and a hollow, so the outline needs a light and a dark.
    const seen = await tab.pixels(board), outline = changed(plain, seen)
    if (!isOutline(outline, cell) || boldness(outline) < 7) faults.push(`no outline at ${labels[i]}`)
    if (ringSize(seen) < ringSize(plain) * ringShare) faults.push(`the ring is hidden from ${labels[i]}`)
    await tab.press(...(i + 1) % columns ? ["ArrowRight"] : ["ArrowDown", ...Array(columns).fill("ArrowLeft")])
  }

  return faults
}

// The ordinary outline lies a little outside its cell, so it covers one side of a ring next to it.
test("in the ordinary look, the keyboard's place is plain on every cell", () =>
  withGame({ media: lessMotion }, async tab => assert.deepEqual(await faultsOnEveryCell(tab, 0.5), [])))

test("in the ordinary look, a click's outline waits for the first key", () =>
  withGame({ media: lessMotion }, async tab => {
    const [clicked] = await tab.boxes("[aria-label^='Row 2, column 2']")
    const [next] = await tab.boxes("[aria-label^='Row 2, column 3']"), [board] = await tab.boxes("#board")
    await tab.click(clicked)
    assert.deepEqual(await effectOf(tab, board, blur), [])

    // Looking for the outline takes the focus away, so the board needs another click.
    await tab.click(clicked)
    const plain = await tab.pixels(board)
    await tab.press("ArrowRight")
    assert.ok(isOutline(changed(plain, await tab.pixels(board)), next))
    await tab.press(" ")
    assert.ok((await tab.labels()).includes("Row 2, column 3: hollow"))
  }))

for (const theme of themes) {
  test(`in a ${theme} theme, the keyboard's place is plain on every cell`, () =>
    withTheme(theme, async tab => assert.deepEqual(await faultsOnEveryCell(tab, 0.9), [])))

  test(`in a ${theme} theme, a click shows where the keys have gone`, () => withTheme(theme, async tab => {
    for (const selector of ["[aria-label^='Row 2, column 3']", ".tide"]) {
      const [box] = await tab.boxes(selector)
      await tab.click(box)
      assert.ok(isOutline(await effectOf(tab, box, blur), box), selector)
    }
  }))
}
