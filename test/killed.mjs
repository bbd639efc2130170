#!/usr/bin/env node
// What has been won outlasts a browser that's killed, whichever puzzle the player comes back to.
import assert from "node:assert/strict"
import { setTimeout as sleep } from "node:timers/promises"
import { withChromium } from "./support/chromium.mjs"
import { count, emulate, joint, openDeal, pickRadio, pressButton, settle, waitFor } from "./support/device.mjs"

async function click(tab, selector, times = 1) {
  for (let i = 0; i < times; i++) {
    await tab.run(selector => document.querySelector(selector).dispatchEvent(new PointerEvent("click", { bubbles: true })), selector)
    await settle(tab)
  }
}

async function press(tab, words) {
  await tab.run(pressButton, words)
  await settle(tab)
}

await withChromium(async (openTab, killAndRestart) => {
  const tab = await openTab({ isKept: true })
  await emulate(tab)
  await openDeal(tab, "footbridge", 3)
  await tab.run(pickRadio, "Solo")

  // Chromium soon writes a page's first save to disk, and then holds the next ones for a minute.
  await sleep(10_000)
  await click(tab, joint("C"), 6)
  await press(tab, "Read the gauges")
  await click(tab, "[aria-label='Replace BC']")
  await press(tab, "Send the cart")
  await waitFor(tab, ".truth")
  await press(tab, "Next bridge")
  await click(tab, joint("C"), 3)
  await press(tab, "Read the gauges")
  const address = await tab.run(() => location.search)
  await sleep(10_000)
  await killAndRestart()

  const later = await openTab({ isKept: true })
  await later.visit(`/${address}`)
  await waitFor(later, ".notebook tbody tr")
  assert.equal(await later.run(count, ".notebook tbody tr"), 1)
  await waitFor(later, "nav [aria-label=Footbridge][aria-description='3 stars and the medal']")
})
