#!/usr/bin/env node
// In a solo round, until the cart is sent, the page draws no conclusion from the readings, except
// whether the player's own theories fit. So deals that read differently, and leave different
// suspects, have the same whole document but for those figures, and for whether the theories fit.
import assert from "node:assert/strict"
import { withChromium } from "./support/chromium.mjs"
import { look, sideBySide } from "./support/deals.mjs"
import { count, joint, pickRadio } from "./support/device.mjs"

// With six coins on C and the gauges on C and E, the footbridge's first two deals read alike and
// leave two suspects, and the others leave one each.
const tables = [
  { bridge: "footbridge", deals: { 3: "BC", 4: "AB", 9: "BD", 11: "CE" }, theories: ["BD", "AB", "BC", "CD"], gauges: "BDF" },
  { bridge: "arch", deals: { 0: "FH", 2: "DF" }, theories: ["FH", "EF"], gauges: "DFG", isPhone: true },
  { bridge: "fish_belly", deals: { 0: "CD and FG", 720123: "CD and HI" }, theories: ["HI", "CD+HI"], gauges: "BG" },
  { bridge: "viaduct", deals: { 1: "FG and HI", 54975: "EF" }, theories: ["EF", "DF+EF"], gauges: "HI", isPhone: true },
]

// Runs in the page.
function chooseStruts(names) {
  for (const [i, name] of names.entries()) {
    const select = document.querySelectorAll(".theories select")[i]
    select.value = [...select.options].find(option => option.text.endsWith(name)).value
    for (const type of ["input", "change"]) select.dispatchEvent(new Event(type, { bubbles: true }))
  }
}

async function play(openTab, table) {
  const { tabs, step, send, press, open } = await sideBySide(openTab, { ...table, isSolo: true })
  const pick = words => step(words, tab => tab.run(pickRadio, words))

  await open()
  await pick("Solo")
  await send(joint("C"), "click", { times: 6 })
  await send(joint("C"), "keydown", { key: "1" })
  await send(joint("E"), "keydown", { key: "2" })
  await press("Read the gauges")

  for (const theory of table.theories) {
    await step(`choosing ${theory}`, tab => tab.run(chooseStruts, theory.split("+")))
    await press("Name theory")
  }

  for (const gauge of table.gauges) {
    await send(joint(gauge), "keydown", { key: "1" })
    await send(".square[tabindex='0']", "focus")
    await press("Read the gauges")
  }

  // Nothing says whether a mark or a spare is right.
  await send("[aria-label='Lift a coin from C']", "click")
  for (const tool of ["Sound", "Suspect", "Replace"]) {
    await pick(tool)
    for (const strut of tabs.map(tab => tab.soft.slice(0, 2))) await send(`g:has(> [data-strut=${strut}])`, "click")
  }

  await press("Undo")
  await pick("Guided")
  await press("Cancel")
  await open()

  // The comparison is only worth anything if the readings really differ.
  const paid = await Promise.all(tabs.map(async tab => (await tab.run(look)).paid))
  assert.equal(new Set(paid).size, tabs.length)
  assert(await tabs[0].run(count, ".theory") > 0)
  await Promise.all(tabs.map(tab => tab.close()))
}

await withChromium(async openTab => {
  for (const table of tables) await play(openTab, table)
})
