#!/usr/bin/env node
// Checks the drawing under forced colors, by its pixels.
import assert from "node:assert/strict"
import { withTab } from "./support/chromium.mjs"

function luminance(color) {
  const [red, green, blue] = color.map(it => it <= 10 ? it / 3294.6 : ((it / 255 + 0.055) / 1.055) ** 2.4)
  return 0.2126 * red + 0.7152 * green + 0.0722 * blue
}

// WCAG asks for a contrast of 3 to 1 in a drawing.
function standsOut(color, ground) {
  const [one, other] = [color, ground].map(it => luminance(it) + 0.05)
  return Math.max(one / other, other / one) >= 3
}

// The matches that take up some room, each with its state, its pixels and those of its label. An outline
// that's drawn inside a block is the gap between it and its neighbors, and so is left out.
function find(tab, selector) {
  return tab.run(selector => {
    const edges = element => {
      if (!element) return null
      const [box, style] = [element.getBoundingClientRect(), getComputedStyle(element)]
      const gap = style.outlineStyle == "none" ? 0 : Math.max(-parseFloat(style.outlineOffset), 0)
      return [box.left + gap, box.top + gap, box.right - gap, box.bottom - gap].map(Math.round)
    }

    return [...document.querySelectorAll(selector)].map(it => ({
      name: `${it.className || it.tagName} ${it.ariaLabel ?? ""}`,
      state: it.className.match(/is-(\w+)/)?.[1],
      box: edges(it),
      label: edges(it.querySelector("p")),
    })).filter(({ box: [left, top, right, bottom] }) => right > left && bottom > top)
  }, selector)
}

// How a shape looks: the commonest color in it that stands out, and whether that fills it.
function lookOf({ box: [left, top, right, bottom], label }, pixel) {
  const inked = new Map()
  let area = 0
  for (let y = top; y < bottom; y++) {
    for (let x = left; x < right; x++) {
      if (label && label[0] <= x && x < label[2] && label[1] <= y && y < label[3]) continue
      const color = pixel(x, y)
      if (standsOut(color, pixel(0, 0))) inked.set(`${color}`, (inked.get(`${color}`) ?? 0) + 1)
      area++
    }
  }

  const [ink, count] = [...inked].sort((one, other) => other[1] - one[1])[0] ?? ["", 0]
  return count < area / 10 ? "blank" : `${ink} ${count > area * 0.6 ? "solid" : "patterned"}`
}

function hasWalls({ box: [left, top, right, bottom] }, pixel) {
  const [x, y] = [(left + right) >> 1, (top + bottom) >> 1]
  const sides = [[left, y, -1, 0], [right - 1, y, 1, 0], [x, top, 0, -1], [x, bottom - 1, 0, 1]]
  return sides.every(([x, y, across, down]) => {
    return [1, 2, 3].some(steps => standsOut(pixel(x + across * steps, y + down * steps), pixel(0, 0)))
  })
}

const sixtySmallCopies = "copies=60&old=256&new=256&oldcpu=100&newcpu=100"
  + "&machines=a-16-2048_b-16-2048_c-8-1024&extra=6&missing=6"

async function checkSmallCopies(tab, theme) {
  await tab.open(sixtySmallCopies, { theme, width: 1280 })
  assert.equal(await tab.run(() => document.querySelector(".caption").textContent), "Wave 1 · 12 new copies starting.")
  const pixel = await tab.photograph()
  const walled = (await find(tab, ".tank, .gauge ul")).filter(it => hasWalls(it, pixel))
  assert.equal(walled.length, 6, `${theme}: only ${walled.length} of the 6 machines and gauges have walls`)

  for (const [selector, count] of [
    ["[aria-label='Machine A1'] .block", 3],
    ["[aria-label='Machine A1'] .slice", 2],
    [".legend .swatch", 6],
  ]) {
    const looks = (await find(tab, selector)).map(it => lookOf(it, pixel))
    assert.equal(new Set(looks.filter(it => it != "blank")).size, count, `${theme}: ${selector} are ${looks.join("; ")}`)
  }

  for (const bar of await find(tab, ".bar")) assert.notEqual(lookOf(bar, pixel), "blank", `${theme}: ${bar.name}`)

  const [chosen] = await find(tab, ".square[aria-pressed=true]")
  assert.match(lookOf(chosen, pixel), /solid/, `${theme}: the map's chosen square doesn't stand out`)
}

// Whatever is on show, each shape looks like its own swatch in the legend, and like no other.
async function checkAgainstLegend(tab, where) {
  const pixel = await tab.photograph()
  const legend = new Map((await find(tab, ".legend .swatch")).map(it => [it.state, lookOf(it, pixel)]))
  const looks = [...legend.values()]
  assert(!looks.includes("blank") && new Set(looks).size == 6, `${where}: the legend is ${looks.join("; ")}`)

  for (const it of await find(tab, ".tank, .gauge ul")) assert(hasWalls(it, pixel), `${where}: ${it.name} has no walls`)
  const shapes = await find(tab, "[class*='is-']:not(.legend *)")
  for (const it of shapes) assert.equal(lookOf(it, pixel), legend.get(it.state), `${where}: ${it.name} at ${it.box}`)
  return shapes.map(it => it.state)
}

const sizesOfCopies = [
  // These have labels, and one has no place.
  "copies=3&old=2048&new=3072&oldcpu=500&newcpu=750&machines=a-8-1024-2-250_b-4-1024-2-250&extra=2&missing=1",
  sixtySmallCopies,
  // Each state is a band of about a pixel.
  "copies=9&old=1&new=3&oldcpu=1&newcpu=1&machines=a-64-1-64-1_b-16-4096-4-500&extra=2&missing=2",
]

async function checkBothScreens(tab, query, device) {
  const where = `${device.theme}, ${device.width} wide, ?${query}`
  const seen = new Set()
  await tab.open(query, device)

  // The second wave has copies in every state.
  for (const moment of [4, 5]) {
    await tab.run(moment => {
      const slider = document.querySelector("[aria-label='Moment of the update']")
      slider.value = moment
      slider.dispatchEvent(new Event("input", { bubbles: true }))
    }, moment)
    for (const state of await checkAgainstLegend(tab, `${where}, moment ${moment}`)) seen.add(state)
  }

  await tab.run(() => document.querySelector("[role=tab][aria-selected=false]").click())
  const onSheet = await checkAgainstLegend(tab, `${where}, the sheet`)
  assert(seen.size >= 5 && new Set(onSheet).size >= 4 && !onSheet.includes("other_work"), `${where}: a state is missing`)
}

await withTab(async tab => {
  for (const theme of ["light", "dark"]) {
    await checkSmallCopies(tab, theme)
    for (const query of sizesOfCopies) {
      for (const width of [1280, 360]) await checkBothScreens(tab, query, { theme, width })
    }
  }
})
