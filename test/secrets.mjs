#!/usr/bin/env node
// Until the cart is sent, nothing on the page depends on the faults, but for the bridge's bent shape
// and the readings that were paid for. This plays the same moves on deals with different faults, and
// compares their whole documents. It's a script because a page test can only ask for an attribute
// by its name, and so would miss one that nobody had thought of.
import assert from "node:assert/strict"
import { setTimeout as sleep } from "node:timers/promises"
import { withChromium } from "./support/chromium.mjs"

// The struts that are soft, by deal. The first table has every strut of the footbridge.
const tables = [
  { bridge: "footbridge", deals: { 3: "BC", 4: "AB", 0: "EF", 1: "CD", 2: "AC", 7: "EG", 9: "BD", 10: "FG", 11: "CE", 20: "DE", 29: "DF" } },
  { bridge: "footbridge", deals: { 3: "BC", 4: "AB" }, isPhone: true },
  { bridge: "camelback", deals: { 0: "EG", 1: "FG" } },
  { bridge: "cantilever", deals: { 0: "IJ", 2: "DE" } },
  { bridge: "arch", deals: { 0: "FH", 2: "DF" }, isPhone: true },
  { bridge: "fish_belly", deals: { 0: "CD and FG", 3: "AC and BC" } },
  { bridge: "viaduct", deals: { 1: "FG and HI", 2: "IJ" } },
]

// Runs in the page. It gives the figures that were paid for, and a line for each tag of the document.
// The bent shape is where the joints are. So their places are dropped, and whatever is drawn on or
// between them is measured from them.
async function look() {
  await new Promise(resolve => requestAnimationFrame(() => setTimeout(resolve)))
  const page = document.documentElement.cloneNode(true)
  const all = (selector, within = page) => [...within.querySelectorAll(selector)]
  const shift = (element, name, amounts) => {
    const less = number => Math.round((number - (amounts.shift() ?? 0)) * 10) / 10
    element.setAttribute(name, element.getAttribute(name).replace(/-?[\d.]+(e-?\d+)?/g, less))
  }

  const joints = {}
  for (const joint of all("#scene g:has(> .pin)")) {
    const place = joint.getAttribute("transform").match(/-?[\d.]+/g).slice(0, 2).map(Number)
    joints[joint.querySelector(".pin text").textContent] = place
    shift(joint, "transform", [...place])
  }

  for (const [i, gauge] of all("#scene g:has(> .probe)").entries()) {
    shift(gauge, "transform", [...joints[document.querySelectorAll("select")[i].selectedOptions[0].text]])
  }

  for (const strut of all("[data-strut]")) {
    const [[x1, y1], [x2, y2]] = [...strut.dataset.strut].map(name => joints[name])
    const middle = [(x1 + x2) / 2, (y1 + y2) / 2], half = Math.hypot(x2 - x1, y2 - y1) / 2
    shift(strut, "transform", [...middle, Math.atan2(y2 - y1, x2 - x1) * 180 / Math.PI])
    for (const tag of all(`g:has(> [data-tagged=${strut.dataset.strut}])`)) shift(tag, "transform", [...middle])
    for (const rect of all("rect", strut)) {
      shift(rect, "x", [-half])
      shift(rect, "width", [2 * half])
    }

    for (const bolt of all(".splint circle", strut)) shift(bolt, "cx", [Math.sign(bolt.getAttribute("cx")) * half])
  }

  // Markup doesn't say what has the focus, or what's in a field.
  const elements = all("*", document)
  const states = [elements.indexOf(document.activeElement), ...elements.flatMap(element => element.value ?? [])]
  const paid = document.querySelector(".notebook").innerText.match(/\S+ at [A-Z]/g) ?? []

  // The notebook's table draws its ids at random.
  const markup = page.outerHTML.replace(/[\da-f]{8}(-[\da-f]{4}){3}-[\da-f]{12}/g, "id")
  return { paid: paid.join(), lines: [...markup.split(/(?=<)/), states.join()] }
}

// Runs in the page. It sends an event to the first match, `times` times.
async function act(selector, type, { times = 1, key }) {
  for (let i = 0; i < times; i++) {
    const target = document.querySelector(selector)
    if (!target) throw new Error(`nothing matches ${selector}`)
    if (type === "click") target.dispatchEvent(new PointerEvent(type, { bubbles: true }))
    else if (type === "keydown") target.dispatchEvent(new KeyboardEvent(type, { bubbles: true, key }))
    else if (type === "focus") target.dispatchEvent(new FocusEvent(type))
    else target.dispatchEvent(new PointerEvent(type))
    await new Promise(resolve => setTimeout(resolve))
  }
}

function pressButton(words) {
  [...document.querySelectorAll("button")].find(button => button.innerText.trim() === words).click()
}

const count = selector => document.querySelectorAll(selector).length
const joint = name => `[aria-label='Hang a coin from ${name}']`

async function waitFor(tab, selector) {
  const deadline = Date.now() + 30_000
  while (await tab.run(count, selector) === 0) {
    assert(Date.now() < deadline, `${selector} never came`)
    await sleep(20)
  }
}

async function pointAt(tab, selector, type) {
  const place = await tab.run(selector => {
    const box = document.querySelector(selector).getBoundingClientRect()
    return { x: box.x + box.width / 2, y: box.y + box.height / 2 }
  }, selector)

  await tab.command("Input.dispatchMouseEvent", { type, ...place, button: "left", clickCount: 1 })
}

// Describes the first difference between two tabs that have paid for the same figures.
async function leakAmong(tabs) {
  const looks = await Promise.all(tabs.map(tab => tab.run(look)))
  for (const [i, ours] of looks.entries()) {
    const first = looks.findIndex(other => other.paid === ours.paid), theirs = looks[first]
    const at = ours.lines.findIndex((line, n) => line !== theirs.lines[n])
    if (at >= 0) return `with ${tabs[first].soft} soft: ${theirs.lines[at]}\nwith ${tabs[i].soft} soft: ${ours.lines[at]}`
  }
}

async function play(openTab, { bridge, deals, isPhone = false }) {
  const tabs = await Promise.all(Object.entries(deals).map(async ([deal, soft]) => {
    const tab = await openTab()
    const [width, scheme, motion] = isPhone ? [390, "dark", "no-preference"] : [1280, "light", "reduce"]
    await tab.command("Emulation.setDeviceMetricsOverride", { width, height: 800, deviceScaleFactor: 1, mobile: isPhone })
    await tab.command("Emulation.setTouchEmulationEnabled", { enabled: isPhone })
    await tab.command("Emulation.setFocusEmulationEnabled", { enabled: true })
    await tab.command("Emulation.setEmulatedMedia", {
      features: [{ name: "prefers-color-scheme", value: scheme }, { name: "prefers-reduced-motion", value: motion }],
    })

    return { ...tab, soft, address: `/?bridge=${bridge}&deal=${deal}` }
  }))

  // One tab may be a few frames behind another, so a difference has to last.
  async function step(title, move) {
    await Promise.all(tabs.map(move))
    const deadline = Date.now() + 10_000
    for (let leak; (leak = await leakAmong(tabs)); await sleep(50)) {
      assert(Date.now() < deadline, `On the ${bridge}, the faults show after ${title}:\n${leak}`)
    }
  }

  const send = (selector, type, options = {}) => step(`${type} at ${selector}`, tab => tab.run(act, selector, type, options))
  const press = words => step(words, tab => tab.run(pressButton, words))
  const open = () => step("opening", async tab => { await tab.visit(tab.address); await waitFor(tab, "#scene") })

  // The gauges begin on B and E on the footbridge.
  await open()
  await send(joint("C"), "click", { times: 6 })
  for (const type of ["pointerenter", "focus"]) await send(".square[tabindex='0']", type)
  for (const strut of tabs.flatMap(tab => tab.soft.split(" and "))) {
    await send(`g:has(> [data-strut=${strut}])`, "pointerenter")
    for (const type of ["focus", "click", "click"]) await send(`[aria-label='Replace ${strut}']`, type)
  }

  for (const words of ["How to play", "Back to the bridge", "Send the cart", "Cancel"]) await press(words)

  await step("picking coins up", tab => pointAt(tab, "[aria-label='Lift a coin from C'] .coin", "mousePressed"))
  await step("dragging them", async tab => { await pointAt(tab, joint("E"), "mouseMoved"); await waitFor(tab, "[aria-label='Lift a coin from E']") })
  await step("dropping them", tab => pointAt(tab, joint("E"), "mouseReleased"))
  await press("Hint")

  // These readings are too light to tell every fault from every other.
  await press("Lift all")
  await send(joint("C"), "keydown", { key: "1" })
  await send(joint("E"), "keydown", { key: "2" })
  for (let readings = 0; readings < 4; readings++) {
    await send(joint("C"), "click")
    await press("Read the gauges")
    await send(".strut-chip", "click", { times: readings % 2 + 1 })
  }

  await send(joint("D"), "click")
  await open()

  const paid = await Promise.all(tabs.map(async tab => (await tab.run(look)).paid))
  if (bridge === "footbridge") assert(new Set(paid).size < tabs.length, "the readings left no two deals alike")

  // The comparison is only worth anything if the faults really differ.
  await Promise.all(tabs.map(async tab => {
    await tab.command("Emulation.setEmulatedMedia", { features: [{ name: "prefers-reduced-motion", value: "reduce" }] })
    await tab.run(pressButton, "Send the cart")
    await waitFor(tab, "dialog, .result")
    if (await tab.run(count, "dialog")) await tab.run(pressButton, "Send it")
    await waitFor(tab, ".truth")
    assert.match(await tab.run(() => document.querySelector(".truth").innerText), new RegExp(`^${tab.soft} (was|were) soft`))
    await tab.close()
  }))
}

await withChromium(async openTab => {
  for (const table of tables) await play(openTab, table)
})
