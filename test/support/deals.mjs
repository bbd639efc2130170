// Plays the same moves on deals with different faults, and compares their whole documents.
import assert from "node:assert/strict"
import { setTimeout as sleep } from "node:timers/promises"
import { dispatch, emulate, middleOf, mouse, pressButton, waitFor } from "./device.mjs"

// Runs in the page. It gives the figures that were paid for, and a line for each tag of the document.
// The bent shape is where the joints are. So their places are dropped, and whatever is drawn on or
// between them is measured from them. `blanksFigures` also drops all that a solo round may say of its
// readings: their figures, and whether each theory fits.
export async function look(blanksFigures) {
  await new Promise(resolve => requestAnimationFrame(() => setTimeout(resolve)))
  const page = document.documentElement.cloneNode(true)
  const all = (selector, within = page) => [...within.querySelectorAll(selector)]
  const shift = (element, name, amounts) => {
    const less = number => Math.round((number - (amounts.shift() ?? 0)) * 10) / 10
    element.setAttribute(name, element.getAttribute(name).replace(/-?[\d.]+(e-?\d+)?/g, less))
  }

  const joints = {}
  for (const joint of all("#scene g:has(> .pin)")) {
    const place = joint.getAttribute("transform").match(/-?[\d.]+/g).slice(0, 2).map(Number)
    joints[joint.querySelector(".pin text").textContent] = place
    shift(joint, "transform", [...place])
  }

  for (const [i, gauge] of all("#scene g:has(> .gauge)").entries()) {
    shift(gauge, "transform", [...joints[document.querySelectorAll("select")[i].selectedOptions[0].text]])
  }

  for (const strut of all("[data-strut]")) {
    const [[x1, y1], [x2, y2]] = [...strut.dataset.strut].map(name => joints[name])
    const middle = [(x1 + x2) / 2, (y1 + y2) / 2], half = Math.hypot(x2 - x1, y2 - y1) / 2
    shift(strut, "transform", [...middle, Math.atan2(y2 - y1, x2 - x1) * 180 / Math.PI])
    for (const tag of all(`g:has(> [data-tagged=${strut.dataset.strut}])`)) shift(tag, "transform", [...middle])
    for (const rect of all("rect", strut)) {
      shift(rect, "x", [-half])
      shift(rect, "width", [2 * half])
    }

    for (const bolt of all(".splint circle", strut)) shift(bolt, "cx", [Math.sign(bolt.getAttribute("cx")) * half])
  }

  if (blanksFigures) {
    for (const theory of all(".theory")) theory.replaceWith(theory.querySelector("strong"))
    for (const square of all(".square")) square.classList.remove("cleared")

    // The chart's scale and labels make room for the cross hairs.
    if (page.querySelector(".sight")) for (const shown of all(".forecast svg, .needle, dd")) shown.remove()
  }

  // Markup doesn't say what has the focus, or what's in a field.
  const elements = all("*", document)
  const states = [elements.indexOf(document.activeElement), ...elements.flatMap(element => element.value ?? [])]
  const paid = document.querySelector(".notebook").innerText.match(/\S+ at [A-Z]/g) ?? []

  // The notebook's table draws its ids at random.
  const markup = page.outerHTML.replace(/[\da-f]{8}(-[\da-f]{4}){3}-[\da-f]{12}/g, "id")
  const said = blanksFigures ? markup.replace(/−?\d+ at [A-Z] \([+−]?\d+\)/g, "figure") : markup
  return { paid: blanksFigures ? "" : paid.join(), lines: [...said.split(/(?=<)/), states.join()] }
}

export async function pointAt(tab, selector, type) {
  await mouse(tab, type, await middleOf(tab, selector))
}

// Describes the first difference between two tabs that have paid for the same figures.
async function leakAmong(tabs, blanksFigures) {
  const looks = await Promise.all(tabs.map(tab => tab.run(look, blanksFigures)))
  for (const [i, ours] of looks.entries()) {
    const first = looks.findIndex(other => other.paid === ours.paid), theirs = looks[first]
    const at = ours.lines.findIndex((line, n) => line !== theirs.lines[n])
    if (at >= 0) return `with ${tabs[first].soft} soft: ${theirs.lines[at]}\nwith ${tabs[i].soft} soft: ${ours.lines[at]}`
  }
}

// Opens a tab for each deal. Each of the steps that it returns is taken in all of them, and fails if
// they then differ. In a solo round, even deals that read differently have to agree.
export async function sideBySide(openTab, { bridge, deals, isPhone = false, isSolo = false }) {
  const tabs = await Promise.all(Object.entries(deals).map(async ([deal, soft]) => {
    const tab = await openTab()
    await emulate(tab, isPhone ? { width: 390, isTouch: true, scheme: "dark", motion: "no-preference" } : {})
    return { ...tab, soft, address: `/?bridge=${bridge}&deal=${deal}` }
  }))

  // One tab may be a few frames behind another, so a difference has to last.
  async function step(title, move) {
    await Promise.all(tabs.map(move))
    const deadline = Date.now() + 10_000
    for (let leak; (leak = await leakAmong(tabs, false) ?? (isSolo && await leakAmong(tabs, true))); await sleep(50)) {
      assert(Date.now() < deadline, `On the ${bridge}, the faults show after ${title}:\n${leak}`)
    }
  }

  const send = (selector, type, options = {}) => step(`${type} at ${selector}`, tab => tab.run(dispatch, selector, type, options))
  const press = words => step(words, tab => tab.run(pressButton, words))
  const open = () => step("opening", async tab => { await tab.visit(tab.address); await waitFor(tab, "#scene") })

  return { tabs, step, send, press, open }
}
