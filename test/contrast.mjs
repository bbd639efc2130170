#!/usr/bin/env node
// With forced colors, as in Windows' contrast themes, the page still shows what it says. It's a
// script because a page test can't force colors, or look at the screen.
import assert from "node:assert/strict"
import { withChromium } from "./support/chromium.mjs"
import { emulate, openDeal, pressButton, settle, waitFor } from "./support/device.mjs"
import { withPixels } from "./support/pixels.mjs"

// Runs in the page. For each bridge it gives a * for a star that looks solid, and a - for any other.
function starsSeen() {
  return [...document.querySelectorAll("nav .stars")].map(stars => {
    const { left, top } = stars.getBoundingClientRect(), paper = colorAt(left - 4, top + 4)
    const texts = document.createNodeIterator(stars, NodeFilter.SHOW_TEXT), range = new Range()
    let seen = ""
    for (let text; text = texts.nextNode();) {
      for (let i = 0; i < text.length; i++) {
        range.setStart(text, i)
        range.setEnd(text, i + 1)
        const { x, y, width, height } = range.getBoundingClientRect()
        seen += colorAt(x + width / 2, y + height / 2 + 0.5).some((level, n) => Math.abs(level - paper[n]) > 100) ? "*" : "-"
      }
    }

    return seen
  }).join(" ")
}

// Runs in the page. For each list it says whether anything is drawn in its first 20 pixels.
function listsWithLetters() {
  return [...document.querySelectorAll("select")].map(list => {
    const { left, top, height } = list.getBoundingClientRect()
    return new Set(Array.from({ length: 48 }, (_, i) => colorAt(left + 4 + i / 3, top + height / 2).join())).size > 1
  })
}

async function playFootbridge(openTab, scheme) {
  const tab = await openTab()
  await emulate(tab, { scheme, colors: "active", pixelRatio: 2 })
  await openDeal(tab, "footbridge", 3)
  assert.equal(await withPixels(tab, starsSeen), "--- --- --- --- --- ---")
  assert.deepEqual(await withPixels(tab, listsWithLetters), [true, true])

  await tab.run(pressButton, "Hint")
  await tab.run(() => document.querySelector("[aria-label='Replace BC']").click())
  await tab.run(pressButton, "Send the cart")
  await waitFor(tab, ".truth")
  await tab.run(() => document.querySelector("nav [aria-label=Arch]").click())
  await tab.run(() => scrollTo(0, 0))
  await settle(tab)
  assert.equal(await withPixels(tab, starsSeen), "**- --- --- --- --- ---")
  await tab.close()
}

await withChromium(async openTab => {
  for (const scheme of ["light", "dark"]) await playFootbridge(openTab, scheme)
})
