// The pixels of a screenshot, which Chromium gives as a PNG with eight bits to a channel.
import { inflateSync } from "node:zlib"

// Each pixel has `x`, `y` and a `color` of [red, green, blue].
export function pixelsOf(png) {
  const [width, height, channels] = [png.readUInt32BE(16), png.readUInt32BE(20), png[25] === 6 ? 4 : 3]
  const chunks = []
  for (let at = 8; at < png.length; at += png.readUInt32BE(at) + 12) {
    if (png.toString("latin1", at + 4, at + 8) !== "IDAT") continue
    chunks.push(png.subarray(at + 8, at + 8 + png.readUInt32BE(at)))
  }

  const bytes = inflateSync(Buffer.concat(chunks)), stride = width * channels, pixels = []
  let above = new Uint8Array(stride)
  for (let y = 0; y < height; y++) {
    const start = y * (stride + 1), row = bytes.subarray(start + 1, start + 1 + stride)
    for (let i = 0; i < stride; i++) {
      row[i] += predicted(bytes[start], row[i - channels] ?? 0, above[i], above[i - channels] ?? 0)
    }

    for (let x = 0, i = 0; x < width; x++, i += channels) {
      pixels.push({ x, y, color: [row[i], row[i + 1], row[i + 2]] })
    }

    above = row
  }

  return pixels
}

function predicted(filter, left, up, corner) {
  if (filter < 4) return [0, left, up, (left + up) >> 1][filter]
  const distance = value => Math.abs(left + up - corner - value)
  return [left, up, corner].reduce((best, next) => distance(next) < distance(best) ? next : best)
}

// How many pixels differ between two pictures of one size.
export function countChanged(before, after) {
  return before.filter(({ color }, i) => color.some((value, c) => value !== after[i].color[c])).length
}

export function isIn(box, { x, y }) {
  return box.x <= x && x < box.x + box.width && box.y <= y && y < box.y + box.height
}
