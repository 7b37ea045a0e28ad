#!/usr/bin/env node
// The picture always comes back to showing the whole chart, whatever was done to its canvases.
import assert from "node:assert/strict"
import test from "node:test"
import { keepPens, lessMotion, withGame } from "./support/chromium.mjs"

// Every choice of some of these, in every order.
function arrangements(items) {
  return items.flatMap(first =>
    [[], ...arrangements(items.filter(item => item !== first))].map(rest => [first, ...rest]))
}

// What a player might do while a canvas is lost. Each leaves something that a reload brings back.
const meanwhile = {
  "nothing": async () => {},
  "a move": tab => tab.press(..."hhh3"),
  "a resize": async tab => tab.resize(await tab.run(() => innerWidth) + 10, 480),
  "solving the cave": tab => tab.solve(),
}

// A real reset takes every canvas at once, but the standard lets a browser take any, and give each
// back in its own time. So this does to them what the standard says, one at a time.
async function loseAndRestore(tab, canvases, act) {
  for (const i of canvases) await tab.run(i => pens[i].canvas.dispatchEvent(new Event("contextlost")), i)
  await act(tab)
  for (const i of canvases) {
    await tab.settle()
    await tab.run(i => {
      pens[i].reset()
      pens[i].canvas.dispatchEvent(new Event("contextrestored"))
    }, i)
  }

  await tab.settle()
}

test("whichever canvases are lost, and whatever is done meanwhile, the picture ends up as a fresh load's", () =>
  withGame({ setUp: keepPens, media: lessMotion }, async tab => {
    const faults = []
    const scene = () => tab.run(() => document.querySelector("#scene").toDataURL())
    await tab.resize(480, 480)
    for (const canvases of arrangements(await tab.run(() => [...pens.keys()]))) {
      await tab.run(() => localStorage.clear())
      await tab.reload()
      for (const [name, act] of Object.entries(meanwhile)) {
        await loseAndRestore(tab, canvases, act)
        const restored = await scene()

        // The loss of a canvas that's out of sight only shows once the scene is painted again.
        for (const tide of "13") await tab.press(tide)
        const repainted = await scene()
        await tab.reload()
        const fresh = await scene()
        if (restored !== fresh || repainted !== fresh) faults.push(`canvases ${canvases}, with ${name}`)
      }
    }

    assert.deepEqual(faults, [])
  }))
