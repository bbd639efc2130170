#!/usr/bin/env node
// What has been won outlasts a browser that's killed, whichever puzzle the player comes back to.
import assert from "node:assert/strict"
import { setTimeout as sleep } from "node:timers/promises"
import { withChromium } from "./support/chromium.mjs"
import { count, dispatch, emulate, joint, openDeal, pick, press, sendCart, waitFor } from "./support/device.mjs"

await withChromium(async (openTab, killAndRestart) => {
  const tab = await openTab({ isKept: true })
  await emulate(tab)
  await openDeal(tab, "footbridge", 3)
  await pick(tab, "Solo")

  // Chromium soon writes a page's first save to disk, and then holds the next ones for a minute.
  await sleep(10_000)
  await tab.run(dispatch, joint("C"), "click", { times: 6 })
  await press(tab, "Read the gauges")
  await tab.run(dispatch, "[aria-label='Replace BC']", "click")
  await sendCart(tab)
  await press(tab, "Next bridge")
  await tab.run(dispatch, joint("C"), "click", { times: 3 })
  await press(tab, "Read the gauges")
  const address = await tab.run(() => location.search)
  await sleep(10_000)
  await killAndRestart()

  const later = await openTab({ isKept: true })
  await later.visit(`/${address}`)
  await waitFor(later, ".notebook tbody tr")
  assert.equal(await later.run(count, ".notebook tbody tr"), 1)
  await waitFor(later, "nav [aria-label=Footbridge][aria-description='3 stars and the medal']")
})
