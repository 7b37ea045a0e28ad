#!/usr/bin/env node
// The picture comes back when the browser loses its canvases and restores them.
import assert from "node:assert/strict"
import test from "node:test"
import { keepPens, lessMotion, withGame } from "./support/chromium.mjs"
import { changed, isIn } from "./support/picture.mjs"

// With these, canvases are kept by the graphics process, even on a machine that has no GPU.
const flags = [
  "--enable-gpu", "--use-angle=swiftshader", "--ignore-gpu-blocklist", "--disable-gpu-process-crash-limit",
]

// The page then gets two frames, which asks more than a second would, however slow the machine is.
async function resetGraphics(tab) {
  await tab.run(() => {
    window.restoredCount = 0
    for (const pen of pens) pen.canvas.oncontextrestored = () => restoredCount++
  })
  await tab.sendToBrowser("Browser.crashGpuProcess")
  await tab.until(() => restoredCount >= pens.length)
  await tab.settle()
}

// Returns the labels from before the last hint.
async function takeEightHints(tab) {
  await tab.goTo("Limpet Hole")
  await tab.press(..."h".repeat(21))
  const labels = await tab.labels()
  await tab.press(..."hhh")
  return labels
}

test("the cliff and its rock come back after each reset, and Undo is as it was", () =>
  withGame({ flags, setUp: keepPens, media: lessMotion }, async tab => {
    // A scene that moves is slow to draw without a GPU, so it only starts once the chart is ready.
    const beforeLastHint = await takeEightHints(tab)
    await tab.setMedia({})

    // These keep clear of what moves, such as the waves and the gulls.
    const [board] = await tab.boxes("#board")
    const underLighthouse = { x: board.x + board.width + 60, y: board.y + 20, width: 60, height: 200 }
    const rocks = await tab.boxes("[role=gridcell][aria-label$=': rock']")
    const patches = [underLighthouse, ...rocks.map(({ x, y }) => ({ x: x + 12, y: y + 12, width: 16, height: 16 }))]
    const look = async () => (await tab.pixels()).filter(pixel => patches.some(patch => isIn(patch, pixel)))

    assert.notEqual(rocks.length, 0)
    const before = await look()
    for (const reset of ["first", "second"]) {
      await resetGraphics(tab)
      assert.equal(changed(before, await look()).length, 0, `after the ${reset} reset`)
    }

    await tab.choose("Undo")
    assert.deepEqual(await tab.labels(), beforeLastHint)
  }))

test("with less motion, the picture is just what it was before each reset", () =>
  withGame({ flags, setUp: keepPens, media: lessMotion }, async tab => {
    await takeEightHints(tab)
    await tab.run(() => document.activeElement.blur())
    await tab.settle()
    const before = await tab.pixels()
    for (const reset of ["first", "second"]) {
      await resetGraphics(tab)
      assert.equal(changed(before, await tab.pixels()).length, 0, `after the ${reset} reset`)
    }
  }))
