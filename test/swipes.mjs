#!/usr/bin/env node
// A finger drags a stack or a gauge, and anywhere else it scrolls the page. It's a script because a
// page test scrolls by itself to reach whatever it touches.
import assert from "node:assert/strict"
import { withChromium } from "./support/chromium.mjs"
import { emulate, joint, layout, middleOf, openDeal, press, pressButton, settle, touch } from "./support/device.mjs"

const sizes = [{ width: 844, height: 390 }, { width: 390, height: 800 }]

const scrolled = tab => tab.run(() => scrollY)
const scrollTo = (tab, top) => tab.run(top => scrollTo({ top, behavior: "instant" }), top)

// The finger rests before it lifts, so that the page doesn't go on scrolling.
async function slide(tab, from, to) {
  let timestamp = Date.now() / 1000
  const send = (type, ...touchPoints) => tab.command("Input.dispatchTouchEvent", { type, touchPoints, timestamp: timestamp += 0.1 })
  await send("touchStart", from)
  for (const share of [0.5, 1]) await send("touchMove", { x: from.x + (to.x - from.x) * share, y: from.y + (to.y - from.y) * share })
  await send("touchEnd")
  await settle(tab)
}

// Swipes up and then down from a point, which is measured from the top of the page.
async function expectScrolling(tab, { x, y }, size, name) {
  const furthest = await tab.run(() => document.documentElement.scrollHeight - innerHeight)
  const top = Math.min(Math.max(Math.round(y - size.height / 2), 20), furthest - 20)
  for (const way of [1, -1]) {
    await scrollTo(tab, top)
    await settle(tab)
    await slide(tab, { x, y: y - top }, { x, y: y - top - 50 * way })
    assert((await scrolled(tab) - top) * way > 10, `At ${size.width} by ${size.height}, a swipe on ${name} didn't scroll the page`)
  }
}

async function playFootbridge(openTab, size) {
  const tab = await openTab()
  await emulate(tab, { ...size, isTouch: true })
  await openDeal(tab, "footbridge", 3)
  const starts = { "the sky": ".sun", "the river": ".water", "a bank": ".grass", "a strut": "[data-strut=CD]" }
  for (const [name, selector] of Object.entries(starts)) {
    await scrollTo(tab, 0)
    await expectScrolling(tab, await middleOf(tab, selector), size, name)
  }

  assert.deepEqual(await tab.run(layout), { stacks: "", gauges: "B E", marksAndSpares: 0, canUndo: false })

  // From here the page could scroll either way.
  await scrollTo(tab, 150)
  await settle(tab)
  const head = await middleOf(tab, `${joint("C")} .head`)
  for (let i = 0; i < 3; i++) {
    await touch(tab, "touchStart", head)
    await touch(tab, "touchEnd")
    await settle(tab)
  }

  for (const [piece, name] of [[".count", "E"], [".gauge-first .case", "D"]]) {
    await slide(tab, await middleOf(tab, piece), await middleOf(tab, joint(name)))
  }

  assert.deepEqual(await tab.run(layout), { stacks: "E3", gauges: "D E", marksAndSpares: 0, canUndo: true })
  assert.equal(await scrolled(tab), 150)
  await tab.close()
}

// Runs in the page. It gives a point of each kind of element that a finger can land on, either those
// of a stack or a gauge, or all the others. It keeps off their edges, where a touch may be nudged across.
function startingPoints(isOnPiece) {
  const found = {}
  const fits = (x, y) => Boolean(document.elementFromPoint(x, y - scrollY)?.closest(".stack-of-coins, .gauge")) === isOnPiece
  for (let y = 80; y < document.documentElement.scrollHeight - 80; y += 6) {
    scrollTo({ top: y - innerHeight / 2, behavior: "instant" })
    for (let x = 3; x < innerWidth; x += 6) {
      const element = document.elementFromPoint(x, y - scrollY)
      const name = `${element.localName}.${element.classList[0] ?? ""} in ${element.closest("section")?.classList ?? "the page"}`
      if (!found[name] && [[0, 0], [-6, -6], [6, -6], [-6, 6], [6, 6]].every(([dx, dy]) => fits(x + dx, y + dy))) found[name] = { x, y }
    }
  }

  return found
}

async function swipeEverywhere(openTab, size) {
  const tab = await openTab()
  await emulate(tab, { ...size, isTouch: true })
  await openDeal(tab, "viaduct", 1)
  for (const words of ["Hint", "Read the gauges"]) await press(tab, words)

  // After a reload, Undo is disabled until there's a move.
  await openDeal(tab, "viaduct", 1)
  const before = await tab.run(layout)
  for (const [name, point] of Object.entries(await tab.run(startingPoints, false))) await expectScrolling(tab, point, size, name)
  assert.deepEqual(await tab.run(layout), { ...before, canUndo: false })

  for (const [name, { x, y }] of Object.entries(await tab.run(startingPoints, true))) {
    await scrollTo(tab, 150)
    await settle(tab)
    await slide(tab, { x, y: y - 150 }, await middleOf(tab, joint("G")))
    const { canUndo } = await tab.run(layout)
    assert(canUndo && await scrolled(tab) === 150, `At ${size.width} by ${size.height}, ${name} couldn't be dragged`)
    await tab.run(pressButton, "Undo")
  }

  await tab.close()
}

await withChromium(async openTab => {
  for (const size of sizes) await playFootbridge(openTab, size)
  await Promise.all([...sizes, { width: 1280, height: 600 }].map(size => swipeEverywhere(openTab, size)))
})
