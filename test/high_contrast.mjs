#!/usr/bin/env node
// Checks the drawing under forced colors, by its pixels.
import assert from "node:assert/strict"
import { withTab } from "./support/chromium.mjs"

function luminance(color) {
  const [red, green, blue] = color.map(it => it <= 10 ? it / 3294.6 : ((it / 255 + 0.055) / 1.055) ** 2.4)
  return 0.2126 * red + 0.7152 * green + 0.0722 * blue
}

// WCAG asks for a contrast of 3 to 1 in a drawing.
function standsOut(color, ground) {
  const [one, other] = [color, ground].map(it => luminance(it) + 0.05)
  return Math.max(one / other, other / one) >= 3
}

// The matches that take up some room, each with its state, its whole pixels and those of its label.
function find(tab, selector) {
  return tab.run(selector => {
    const edges = element => {
      const box = element?.getBoundingClientRect()
      return box && [box.left, box.top, box.right, box.bottom].map(Math.round)
    }

    return [...document.querySelectorAll(selector)].map(it => ({
      name: `${it.className || it.tagName} ${it.ariaLabel ?? ""}`,
      state: it.className.match(/is-(\w+)/)?.[1],
      box: edges(it),
      label: edges(it.querySelector("p")),
    })).filter(({ box: [left, top, right, bottom] }) => right > left && bottom > top)
  }, selector)
}

// How a shape looks: the commonest color in it that stands out, and whether that fills it.
function lookOf({ box: [left, top, right, bottom], label }, pixel) {
  const inked = new Map()
  let area = 0
  for (let y = top; y < bottom; y++) {
    for (let x = left; x < right; x++) {
      if (label && label[0] <= x && x < label[2] && label[1] <= y && y < label[3]) continue
      const color = pixel(x, y)
      if (standsOut(color, pixel(0, 0))) inked.set(`${color}`, (inked.get(`${color}`) ?? 0) + 1)
      area++
    }
  }

  const [ink, count] = [...inked].sort((one, other) => other[1] - one[1])[0] ?? ["", 0]
  return count < area / 10 ? "blank" : `${ink} ${count > area * 0.6 ? "solid" : "patterned"}`
}

function hasWalls({ box: [left, top, right, bottom] }, pixel) {
  const [x, y] = [(left + right) >> 1, (top + bottom) >> 1]
  const sides = [[left, y, -1, 0], [right - 1, y, 1, 0], [x, top, 0, -1], [x, bottom - 1, 0, 1]]
  return sides.every(([x, y, across, down]) => {
    return [1, 2, 3].some(steps => standsOut(pixel(x + across * steps, y + down * steps), pixel(0, 0)))
  })
}

const sixtySmallCopies = "copies=60&old=256&new=256&oldcpu=100&newcpu=100"
  + "&machines=a-16-2048_b-16-2048_c-8-1024&extra=6&missing=6"

async function checkSmallCopies(tab, theme) {
  await tab.open(sixtySmallCopies, { theme, width: 1280 })
  assert.equal(await tab.run(() => document.querySelector(".caption").textContent), "Wave 1 · 12 new copies starting.")
  const pixel = await tab.photograph()
  const walled = (await find(tab, ".tank, .gauge ul")).filter(it => hasWalls(it, pixel))
  assert.equal(walled.length, 6, `${theme}: only ${walled.length} of the 6 machines and gauges have walls`)

  for (const [selector, count] of [
    ["[aria-label='Machine A1'] .block", 3],
    ["[aria-label='Machine A1'] .slice", 2],
    [".legend .swatch", 6],
  ]) {
    const looks = (await find(tab, selector)).map(it => lookOf(it, pixel))
    assert.equal(new Set(looks.filter(it => it != "blank")).size, count, `${theme}: ${selector} are ${looks.join("; ")}`)
  }

  for (const bar of await find(tab, ".bar")) assert.notEqual(lookOf(bar, pixel), "blank", `${theme}: ${bar.name}`)
}

await withTab(async tab => {
  for (const theme of ["light", "dark"]) {
    await checkSmallCopies(tab, theme)
  }
})
