#!/usr/bin/env node
// With forced colors, as in Windows' contrast themes, the page still shows what it says. It's a
// script because a page test can't force colors, or look at the screen.
import assert from "node:assert/strict"
import { withChromium } from "./support/chromium.mjs"
import { dispatch, emulate, openDeal, pickRadio, pressButton, sendCart, settle } from "./support/device.mjs"
import { withPixels } from "./support/pixels.mjs"

// Runs in the page. For each bridge it gives a * for a star that looks solid, and a - for any other.
function starsSeen() {
  return [...document.querySelectorAll("nav .stars")].map(stars => {
    const { left, top } = stars.getBoundingClientRect(), paper = colorAt(left - 4, top + 4)
    const texts = document.createNodeIterator(stars, NodeFilter.SHOW_TEXT), range = new Range()
    let seen = ""
    for (let text; text = texts.nextNode();) {
      for (let i = 0; i < text.length; i++) {
        range.setStart(text, i)
        range.setEnd(text, i + 1)
        const { x, y, width, height } = range.getBoundingClientRect()
        seen += colorAt(x + width / 2, y + height / 2 + 0.5).some((level, n) => Math.abs(level - paper[n]) > 100) ? "*" : "-"
      }
    }

    return seen
  }).join(" ")
}

// Runs in the page. For each list it says whether anything is drawn in its first 20 pixels.
function listsWithLetters() {
  return [...document.querySelectorAll("select")].map(list => {
    const { left, top, height } = list.getBoundingClientRect()
    return new Set(Array.from({ length: 48 }, (_, i) => colorAt(left + 4 + i / 3, top + height / 2).join())).size > 1
  })
}

async function playFootbridge(openTab, scheme) {
  const tab = await openTab()
  await emulate(tab, { scheme, colors: "active", pixelRatio: 2 })
  await openDeal(tab, "footbridge", 3)
  assert.equal(await withPixels(tab, starsSeen), "--- --- --- --- --- ---")
  assert.deepEqual(await withPixels(tab, listsWithLetters), [true, true])

  await tab.run(pressButton, "Hint")
  await tab.run(dispatch, "[aria-label='Replace BC']", "click")
  await sendCart(tab)
  await tab.run(dispatch, "nav [aria-label=Arch]", "click")
  await tab.run(() => scrollTo(0, 0))
  await settle(tab)
  assert.equal(await withPixels(tab, starsSeen), "**- --- --- --- --- ---")
  await tab.close()
}

// Runs in the page. It names the lists that are narrower than the browser would make them.
function crampedLists() {
  return [...document.querySelectorAll("select")].filter(list => {
    const free = list.cloneNode(true)
    free.style.cssText = "position: absolute; width: auto; min-width: 0; max-width: none"
    list.after(free)
    const isCramped = list.offsetWidth < free.offsetWidth
    free.remove()
    return isCramped
  }).map(list => list.ariaLabel ?? list.parentNode.firstChild.textContent)
}

// Runs in the page. It gives the color of each of the purse's coins, and each patch in the key.
function stripColors() {
  return [...document.querySelectorAll(".slot, .swatch")].map(patch => {
    const { left, top, height } = patch.getBoundingClientRect()
    return colorAt(left + 5, top + height / 2).join()
  })
}

// Every number of stars is tried on the bridge that's open, and on others.
async function lookEverywhere(openTab, scheme) {
  const tab = await openTab(), strips = []
  await openDeal(tab, "footbridge", 1)
  await tab.run(pickRadio, "Solo")
  await tab.run(() => localStorage["soft-strut-progress"] = '{"best":{"camelback":1,"arch":2,"fish_belly":3}}')
  for (const colors of ["none", "active"]) {
    const title = `in the ${scheme}, with forced colors ${colors}`
    await emulate(tab, { scheme, colors, pixelRatio: 2 })
    for (const bridge of ["footbridge", "camelback", "arch", "fish_belly"]) {
      await openDeal(tab, bridge, 1)
      assert.equal(await withPixels(tab, starsSeen), "--- *-- --- **- *** ---", `The stars mislead on the ${bridge}, ${title}`)
    }

    strips.push(await withPixels(tab, stripColors))
    for (const width of [320, 390, 768, 1000, 1280]) {
      await emulate(tab, { scheme, colors, width })
      assert.deepEqual(await tab.run(crampedLists), [], `A list is cut off at ${width} px, ${title}`)
      assert(await tab.run(() => document.documentElement.scrollWidth <= innerWidth), `The page overflows at ${width} px, ${title}`)
    }
  }

  assert.deepEqual(strips[1], strips[0], `The purse or the key loses its colors in the ${scheme}`)
  await tab.close()
}

await withChromium(async openTab => {
  for (const scheme of ["light", "dark"]) await playFootbridge(openTab, scheme)
  for (const scheme of ["light", "dark"]) await lookEverywhere(openTab, scheme)
})
