#!/usr/bin/env node
// The game can be played by keyboard in a high contrast theme.
import assert from "node:assert/strict"
import test from "node:test"
import { effectOf, isOutline, isReadable, themes, withTheme } from "./support/contrast.mjs"

const button = label => `button[aria-label='${label}']`

for (const theme of themes) {
  test(`in a ${theme} theme, the cell that Space digs is outlined`, () => withTheme(theme, async tab => {
    await tab.goTo("Limpet Hole")
    await tab.tabToBoard()
    await tab.press("ArrowDown", "ArrowDown", "ArrowRight", " ")
    const [dug] = await tab.boxes("[aria-label='Row 3, column 2: hollow']")
    assert.ok(isOutline(await effectOf(tab, dug, () => document.activeElement.blur()), dug))
  }))

  test(`in a ${theme} theme, the icon buttons can be read`, () => withTheme(theme, async tab => {
    await tab.press(..."hhh")
    const unreadable = []
    for (const label of ["Undo", "Redo", "Start over", "Sound"]) {
      if (!await isReadable(tab, button(label))) unreadable.push(label)
    }

    await tab.choose("Sound")
    if (!await isReadable(tab, `${button("Sound")}[aria-pressed=false]`)) unreadable.push("Sound, off")
    assert.deepEqual(unreadable, [])
  }))
}

// Each of these goes on from the one before.
const screens = {
  "a blank chart": tab => tab.press("1"),
  "a met reading and a flagged one": async tab => {
    await tab.tabToBoard()
    await tab.press("3", "ArrowDown", "ArrowRight", " ", "b", "ArrowRight", "ArrowRight", " ")
    await tab.press("ArrowUp", "ArrowRight", " ", "ArrowLeft", "ArrowLeft", " ", "a")
    await tab.choose("Sound")
    await tab.until(() => document.querySelector(".met") !== null && document.querySelector(".too_little") !== null)
  },
  "a trial on a phone that's held sideways": async tab => {
    await tab.resize(700, 400)
    await tab.press("w")
  },
  "Start over": async tab => {
    await tab.resize(800, 600)
    await tab.press("d")
    await tab.choose("Start over")
  },
  "How to play": async tab => {
    await tab.press("Escape")
    await tab.choose("How to play")
  },
  "Caves": async tab => {
    await tab.press("Escape")
    await tab.choose("Caves")
  },
  "a solved cave": async tab => {
    await tab.press("Escape")
    await tab.solve()
  },
  "Caves, with one charted": tab => tab.choose("Caves"),
}

// Marks one control of each look that can be used now, and returns what each is.
function findControls() {
  for (const old of document.querySelectorAll("[data-control]")) delete old.dataset.control
  const front = document.querySelector("dialog[open]") ?? document
  const controls = [...front.querySelectorAll("button, input, summary, a, select")]
    .filter(control => control.checkVisibility({ visibilityProperty: true }))
  const isChosen = control => control.matches("[aria-pressed=true], [aria-current=true], .current, :checked")
  const looks = Map.groupBy(controls, control =>
    [control.parentElement.className, control.className, control.disabled, isChosen(control)].join())
  return [...looks.values()].map(([control], i) => {
    control.dataset.control = i
    const selector = `[data-control='${i}']`
    return {
      name: control.ariaLabel ?? (control.closest("label") ?? control).innerText,
      selector,
      // The canvas draws the slider's names, which no theme changes.
      label: control.type === "range" ? null : control.labels?.length ? `label:has(${selector})` : selector,
      hasState: Boolean(control.disabled) || isChosen(control),
      isDisabled: control.disabled,
    }
  })
}

// Makes a disabled or chosen control a plain one, or changes it back.
function flipState(selector) {
  const control = document.querySelector(selector)
  if (control.disabled || "wasDisabled" in control.dataset) {
    control.disabled = !control.toggleAttribute("data-was-disabled")
  } else if (control.type === "checkbox") {
    control.checked = !control.checked
  } else {
    const name = ["aria-pressed", "aria-current"].find(name => control.hasAttribute(name))
    if (name) control.setAttribute(name, control.getAttribute(name) !== "true"); else control.classList.toggle("current")
  }
}

async function faultsOf(tab, { selector, label, hasState, isDisabled }) {
  const faults = []
  await tab.run(selector => {
    document.activeElement.blur()
    document.querySelector(selector).scrollIntoView({ block: "center" })
  }, selector)

  await tab.settle()
  const [box] = await tab.boxes(selector)
  if (label && !await isReadable(tab, label)) faults.push("can't be read")
  if (hasState) {
    if ((await effectOf(tab, box, flipState, selector)).length < box.width + box.height) faults.push("hides its state")
    await tab.run(flipState, selector)
    await tab.settle()
  }

  const focus = selector => document.querySelector(selector).focus({ focusVisible: true })
  if (!isDisabled && !isOutline(await effectOf(tab, box, focus, selector), box)) faults.push("hides its focus")
  return faults
}

for (const theme of themes) {
  test(`in a ${theme} theme, every control can be read, and shows if it's chosen, disabled or focused`, () =>
    withTheme(theme, async tab => {
      // A tooltip would pass for a sign of the focus.
      await tab.run(() => document.styleSheets[0].insertRule("[role=tooltip] { display: none !important }",
        document.styleSheets[0].cssRules.length))
      const faults = []
      for (const [screen, open] of Object.entries(screens)) {
        await open(tab)
        for (const control of await tab.run(findControls)) {
          for (const fault of await faultsOf(tab, control)) faults.push(`${screen}: ${control.name} ${fault}`)
        }
      }

      assert.deepEqual(faults, [])
    }))
}
