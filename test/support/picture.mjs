// The pixels of a screenshot, which Chromium gives as a PNG with eight bits to a channel.
import { inflateSync } from "node:zlib"

// Each pixel has `x`, `y` and a `color` of [red, green, blue].
export function pixelsOf(png, left, top) {
  const [width, height, channels] = [png.readUInt32BE(16), png.readUInt32BE(20), png[25] === 6 ? 4 : 3]
  const chunks = []
  for (let at = 8; at < png.length; at += png.readUInt32BE(at) + 12) {
    if (png.toString("latin1", at + 4, at + 8) !== "IDAT") continue
    chunks.push(png.subarray(at + 8, at + 8 + png.readUInt32BE(at)))
  }

  const bytes = inflateSync(Buffer.concat(chunks)), stride = width * channels, pixels = []
  let above = new Uint8Array(stride)
  for (let y = 0; y < height; y++) {
    const start = y * (stride + 1), row = bytes.subarray(start + 1, start + 1 + stride)
    for (let i = 0; i < stride; i++) {
      row[i] += predicted(bytes[start], row[i - channels] ?? 0, above[i], above[i - channels] ?? 0)
    }

    for (let x = 0, i = 0; x < width; x++, i += channels) {
      pixels.push({ x: left + x, y: top + y, color: [row[i], row[i + 1], row[i + 2]] })
    }

    above = row
  }

  return pixels
}

function predicted(filter, left, up, corner) {
  if (filter < 4) return [0, left, up, (left + up) >> 1][filter]
  const distance = value => Math.abs(left + up - corner - value)
  return [left, up, corner].reduce((best, next) => distance(next) < distance(best) ? next : best)
}

// The pixels of `after` that aren't as they were.
export function changed(before, after) {
  return after.filter(({ color }, i) => color.some((value, c) => value !== before[i].color[c]))
}

export function isIn(box, { x, y }) {
  return box.x <= x && x < box.x + box.width && box.y <= y && y < box.y + box.height
}

function luminance(color) {
  const [red, green, blue] = color.map(value => value / 255)
    .map(value => value <= 0.04045 ? value / 12.92 : ((value + 0.055) / 1.055) ** 2.4)
  return 0.2126 * red + 0.7152 * green + 0.0722 * blue
}

// WCAG's ratio, from 1 to 21. It asks for 4.5 of text, and 3 of a mark that shows a state.
function contrast(first, second) {
  const [darker, lighter] = [luminance(first), luminance(second)].sort((a, b) => a - b)
  return (lighter + 0.05) / (darker + 0.05)
}

// The pixels of `after` that are plainly different from how they were.
export function plainlyChanged(before, after) {
  return after.filter(({ color }, i) => contrast(color, before[i].color) >= 3)
}

// How well the boldest of these pixels stands out from their commonest color.
export function boldness(pixels) {
  const groups = [...Map.groupBy(pixels, pixel => `${pixel.color}`).values()]
  const [ground] = groups.sort((a, b) => b.length - a.length)
  return Math.max(...groups.map(group => contrast(group[0].color, ground[0].color)))
}
