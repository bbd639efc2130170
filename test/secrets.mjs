#!/usr/bin/env node
// Until the cart is sent, nothing on the page depends on the faults, but for the bridge's bent shape
// and the readings that were paid for. This plays the same moves on deals with different faults, and
// compares their whole documents. It's a script because a page test can only ask for an attribute
// by its name, and so would miss one that nobody had thought of.
import assert from "node:assert/strict"
import { withChromium } from "./support/chromium.mjs"
import { look, pointAt, sideBySide } from "./support/deals.mjs"
import { joint, sendCart, waitFor } from "./support/device.mjs"

// The struts that are soft, by deal. The first table has every strut of the footbridge.
const tables = [
  { bridge: "footbridge", deals: { 3: "BC", 4: "AB", 0: "EF", 1: "CD", 2: "AC", 7: "EG", 9: "BD", 10: "FG", 11: "CE", 20: "DE", 29: "DF" } },
  { bridge: "footbridge", deals: { 3: "BC", 4: "AB" }, isPhone: true },
  { bridge: "camelback", deals: { 0: "EG", 1: "FG" } },
  { bridge: "cantilever", deals: { 0: "IJ", 2: "DE" } },
  { bridge: "arch", deals: { 0: "FH", 2: "DF" }, isPhone: true },
  { bridge: "fish_belly", deals: { 0: "CD and FG", 3: "AC and BC" } },
  { bridge: "viaduct", deals: { 1: "FG and HI", 2: "IJ" } },
]

async function play(openTab, table) {
  const { tabs, step, send, press, open } = await sideBySide(openTab, table)

  // The gauges begin on B and E on the footbridge.
  await open()
  await send(joint("C"), "click", { times: 6 })
  for (const type of ["pointerenter", "focus"]) await send(".square[tabindex='0']", type)
  for (const strut of tabs.flatMap(tab => tab.soft.split(" and "))) {
    await send(`g:has(> [data-strut=${strut}])`, "pointerenter")
    for (const type of ["focus", "click", "click"]) await send(`[aria-label='Replace ${strut}']`, type)
  }

  for (const words of ["How to play", "Back to the bridge", "Send the cart", "Cancel"]) await press(words)

  await step("picking coins up", tab => pointAt(tab, "[aria-label='Lift a coin from C'] .coin", "mousePressed"))
  await step("dragging them", async tab => { await pointAt(tab, joint("E"), "mouseMoved"); await waitFor(tab, "[aria-label='Lift a coin from E']") })
  await step("dropping them", tab => pointAt(tab, joint("E"), "mouseReleased"))
  for (const words of ["Undo", "Undo", "Hint"]) await press(words)

  // These readings are too light to tell every fault from every other.
  await press("Lift all")
  await send(joint("C"), "keydown", { key: "1" })
  await send(joint("E"), "keydown", { key: "2" })
  for (let readings = 0; readings < 4; readings++) {
    await send(joint("C"), "click")
    await press("Read the gauges")
    await send(".strut-chip", "click", { times: readings % 2 + 1 })
  }

  await send(joint("D"), "click")
  await open()

  const paid = await Promise.all(tabs.map(async tab => (await tab.run(look)).paid))
  if (table.bridge === "footbridge") assert(new Set(paid).size < tabs.length, "the readings left no two deals alike")

  // The comparison is only worth anything if the faults really differ.
  await Promise.all(tabs.map(async tab => {
    await tab.command("Emulation.setEmulatedMedia", { features: [{ name: "prefers-reduced-motion", value: "reduce" }] })
    assert.match(await sendCart(tab), new RegExp(`^${tab.soft} (was|were) soft`))
    await tab.close()
  }))
}

await withChromium(async openTab => {
  for (const table of tables) await play(openTab, table)
})
