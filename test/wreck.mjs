#!/usr/bin/env node
// After a fall, each soft strut that was missed is plain to see in yellow, and nothing else is. It's
// a script because a page test can't see what's drawn over what.
import assert from "node:assert/strict"
import { withChromium } from "./support/chromium.mjs"
import { bridges, dispatch, emulate, openDeal, sendCart, settle, truthOf } from "./support/device.mjs"
import { withPixels } from "./support/pixels.mjs"

// Runs in the page. It gives the share of each strut's length that's yellow, in its wood or its glow,
// and counts the yellow points of the picture that are on none of them.
function findYellow(names) {
  const isYellow = ({ x, y }) => { const [red, green, blue] = colorAt(x, y); return red > 180 && green > 150 && blue < red - 110 }
  const shares = {}, onStruts = []
  for (const name of names) {
    const slices = [...document.querySelectorAll(`[data-strut=${name}] .wood`)].flatMap(wood => {
      const { x, width } = wood.getBBox()
      return Array.from({ length: 21 }, (_, i) => [-11, 0, 11].map(y => new DOMPoint(x + width * i / 20, y).matrixTransform(wood.getScreenCTM())))
    })

    shares[name] = slices.filter(points => points.some(isYellow)).length / slices.length
    onStruts.push(...slices.flat())
  }

  let strays = 0
  const { left, right, top, bottom } = document.querySelector("#scene").getBoundingClientRect()
  for (let y = top; y < bottom; y += 3) {
    for (let x = left; x < right; x += 3) {
      if (isYellow({ x, y }) && !onStruts.some(point => Math.hypot(point.x - x, point.y - y) < 20)) strays++
    }
  }

  return { shares, strays }
}

async function expectYellow(tab, title, spare) {
  const truth = await truthOf(tab)
  await settle(tab)
  const missed = truth.split(" soft")[0].match(/\b[A-Z]{2}\b/g).filter(name => name !== spare)
  for (const scheme of ["light", "dark"]) {
    await emulate(tab, { scheme })
    const { shares, strays } = await withPixels(tab, findYellow, missed)
    for (const name of missed) assert(shares[name] >= 0.5, `On ${title}, in the ${scheme}, ${Math.round(shares[name] * 100)}% of ${name} is yellow`)
    assert.equal(strays, 0, `On ${title}, in the ${scheme}, something else is yellow`)
  }

  return missed
}

async function fall(tab, bridge, deal, spare) {
  await openDeal(tab, bridge, deal)
  if (spare) await tab.run(dispatch, `[aria-label='Replace ${spare}']`, "click")
  await sendCart(tab)
  return expectYellow(tab, `the ${bridge}'s deal ${deal}`, spare)
}

await withChromium(async openTab => {
  const tab = await openTab()
  await emulate(tab)
  for (const [bridge, deal, spare, soft] of [["camelback", 0, "AB", "EG"], ["footbridge", 11, "AB", "CE"], ["arch", 3, "AC", "GH"]]) {
    assert.deepEqual(await fall(tab, bridge, deal, spare), [soft])
    await openDeal(tab, bridge, deal)
    await expectYellow(tab, `the ${bridge}'s deal ${deal}, after a reload`, spare)
  }

  // On the bridges that hide a pair, both struts are missed.
  await Promise.all(bridges.map(async bridge => {
    const tab = await openTab()
    await emulate(tab)
    for (let deal = 0; deal < 12; deal++) await fall(tab, bridge, deal)
  }))
})
