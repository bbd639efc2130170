// Sets a tab up as some device, and takes the steps that the scripts share.
import assert from "node:assert/strict"
import { setTimeout as sleep } from "node:timers/promises"

export const bridges = ["footbridge", "camelback", "cantilever", "arch", "fish_belly", "viaduct"]

export async function emulate(tab, { width = 1280, height = 800, pixelRatio = 1, isTouch = false, scheme = "light", motion = "reduce", colors = "none" } = {}) {
  await tab.command("Emulation.setDeviceMetricsOverride", { width, height, deviceScaleFactor: pixelRatio, mobile: isTouch })
  await tab.command("Emulation.setTouchEmulationEnabled", { enabled: isTouch })
  await tab.command("Emulation.setFocusEmulationEnabled", { enabled: true })
  const features = { "prefers-color-scheme": scheme, "prefers-reduced-motion": motion, "forced-colors": colors }
  await tab.command("Emulation.setEmulatedMedia", { features: Object.entries(features).map(([name, value]) => ({ name, value })) })
}

export function pressButton(words) {
  [...document.querySelectorAll("button")].find(button => button.innerText.trim() === words).click()
}

export function pickRadio(words) {
  [...document.querySelectorAll("label")].find(label => label.innerText.trim() === words).control.click()
}

export const count = selector => document.querySelectorAll(selector).length
export const joint = name => `[aria-label='Hang a coin from ${name}']`

export async function waitFor(tab, selector) {
  const deadline = Date.now() + 30_000
  while (await tab.run(count, selector) === 0) {
    assert(Date.now() < deadline, `${selector} never came`)
    await sleep(20)
  }
}

export async function openDeal(tab, bridge, deal) {
  await tab.visit(`/?bridge=${bridge}&deal=${deal}`)
  await waitFor(tab, "#scene")
}

// With reduced motion, the bridge has its new shape after this.
export const settle = tab => tab.run(async () => {
  for (let i = 0; i < 2; i++) await new Promise(requestAnimationFrame)
})

export const middleOf = (tab, selector) => tab.run(selector => {
  const box = document.querySelector(selector).getBoundingClientRect()
  return { x: box.x + box.width / 2, y: box.y + box.height / 2 }
}, selector)

export const mouse = (tab, type, place, { button = "left", clickCount = 1 } = {}) =>
  tab.command("Input.dispatchMouseEvent", { type, ...place, button, clickCount })

export const touch = (tab, type, ...touchPoints) => tab.command("Input.dispatchTouchEvent", { type, touchPoints })

export async function press(tab, words) {
  await tab.run(pressButton, words)
  await settle(tab)
}

export async function pick(tab, words) {
  await tab.run(pickRadio, words)
  await settle(tab)
}

// Runs in the page. It sends an event to the first match, `times` times. A click of this kind has no
// place, like a screen reader's.
export async function dispatch(selector, type, { times = 1, key } = {}) {
  for (let i = 0; i < times; i++) {
    const target = document.querySelector(selector)
    if (!target) throw new Error(`nothing matches ${selector}`)
    if (type === "click") target.dispatchEvent(new PointerEvent(type, { bubbles: true }))
    else if (type === "keydown") target.dispatchEvent(new KeyboardEvent(type, { bubbles: true, key }))
    else if (type === "focus") target.dispatchEvent(new FocusEvent(type))
    else target.dispatchEvent(new PointerEvent(type))
    await new Promise(resolve => setTimeout(resolve))
  }
}

// Sends the cart, even over a bridge that isn't repaired, and returns what the result says was soft.
export async function sendCart(tab) {
  await tab.run(pressButton, "Send the cart")
  await waitFor(tab, "dialog, .result")
  if (await tab.run(count, "dialog")) await tab.run(pressButton, "Send it")
  return truthOf(tab)
}

export async function truthOf(tab) {
  await waitFor(tab, ".truth")
  return tab.run(() => document.querySelector(".truth").innerText)
}

// Runs in the page.
export function layout() {
  const all = selector => [...document.querySelectorAll(selector)]
  return {
    stacks: all(".stack-of-coins").map(stack => stack.ariaLabel.at(-1) + stack.textContent).join(" "),
    gauges: all(".instrument select").map(select => select.selectedOptions[0].text).join(" "),
    marksAndSpares: all(".penciled, .splint").length,
    canUndo: !all("button").find(button => button.textContent.trim() === "Undo").disabled,
  }
}
