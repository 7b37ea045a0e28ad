// What a player can make out in a high contrast theme, judged by the pixels on the screen.
import { lessMotion, withGame } from "./chromium.mjs"
import { boldness, isIn, plainlyChanged } from "./picture.mjs"

export const themes = ["light", "dark"]

export function withTheme(theme, use) {
  return withGame({ media: { ...lessMotion, "forced-colors": "active", "prefers-color-scheme": theme } }, use)
}

// Whether each piece of text and each icon in a control stands out from what's behind it.
export async function isReadable(tab, selector) {
  const parts = await tab.run(selector => {
    const control = document.querySelector(selector)
    const boxes = [...control.querySelectorAll("svg.glyph")].map(icon => icon.getBoundingClientRect())
    const texts = document.createTreeWalker(control, NodeFilter.SHOW_TEXT), range = new Range()
    while (texts.nextNode()) {
      range.selectNode(texts.currentNode)
      if (texts.currentNode.data.trim()) boxes.push(...range.getClientRects())
    }

    // A line's box may take in the control's border, which mustn't pass for its text.
    return boxes.map(({ x, y, width, height }) => ({ x, y: y + height / 6, width, height: height * 2 / 3 }))
  }, selector)

  const pixels = await tab.pixels(...await tab.boxes(selector))
  return parts.length > 0 && parts.every(part => boldness(pixels.filter(pixel => isIn(part, pixel))) >= 4.5)
}

// The pixels round a box that plainly change, when `change` is made in the page.
export async function effectOf(tab, box, change, ...values) {
  const before = await tab.pixels(box)
  await tab.run(change, ...values)
  await tab.settle()
  return plainlyChanged(before, await tab.pixels(box))
}

// Whether these pixels mark just this box: there are some near each side, and none far outside.
export function isOutline(pixels, { x, y, width, height }) {
  const reach = 7
  const sides = [
    { x: x - reach, y, width: reach + width * 0.4, height },
    { x: x + width * 0.6, y, width: reach + width * 0.4, height },
    { x, y: y - reach, width, height: reach + height * 0.4 },
    { x, y: y + height * 0.6, width, height: reach + height * 0.4 },
  ]

  const whole = { x: x - reach, y: y - reach, width: width + 2 * reach, height: height + 2 * reach }
  return pixels.every(pixel => isIn(whole, pixel))
    && sides.every(side => pixels.filter(pixel => isIn(side, pixel)).length >= Math.min(width, height))
}
