// Sets a tab up as some device, and takes the steps that the scripts share.
import assert from "node:assert/strict"
import { setTimeout as sleep } from "node:timers/promises"

export const bridges = ["footbridge", "camelback", "cantilever", "arch", "fish_belly", "viaduct"]

export async function emulate(tab, { width = 1280, height = 800, pixelRatio = 1, isTouch = false, scheme = "light", motion = "reduce", colors = "none" } = {}) {
  await tab.command("Emulation.setDeviceMetricsOverride", { width, height, deviceScaleFactor: pixelRatio, mobile: isTouch })
  await tab.command("Emulation.setTouchEmulationEnabled", { enabled: isTouch })
  await tab.command("Emulation.setFocusEmulationEnabled", { enabled: true })
  const features = { "prefers-color-scheme": scheme, "prefers-reduced-motion": motion, "forced-colors": colors }
  await tab.command("Emulation.setEmulatedMedia", { features: Object.entries(features).map(([name, value]) => ({ name, value })) })
}

export function pressButton(words) {
  [...document.querySelectorAll("button")].find(button => button.innerText.trim() === words).click()
}

export function pickRadio(words) {
  [...document.querySelectorAll("label")].find(label => label.innerText.trim() === words).control.click()
}

export const count = selector => document.querySelectorAll(selector).length
export const joint = name => `[aria-label='Hang a coin from ${name}']`

export async function waitFor(tab, selector) {
  const deadline = Date.now() + 30_000
  while (await tab.run(count, selector) === 0) {
    assert(Date.now() < deadline, `${selector} never came`)
    await sleep(20)
  }
}

export async function openDeal(tab, bridge, deal) {
  await tab.visit(`/?bridge=${bridge}&deal=${deal}`)
  await waitFor(tab, "#scene")
}

// With reduced motion, the bridge has its new shape after this.
export const settle = tab => tab.run(async () => {
  for (let i = 0; i < 2; i++) await new Promise(requestAnimationFrame)
})

export const middleOf = (tab, selector) => tab.run(selector => {
  const box = document.querySelector(selector).getBoundingClientRect()
  return { x: box.x + box.width / 2, y: box.y + box.height / 2 }
}, selector)

export const touch = (tab, type, ...touchPoints) => tab.command("Input.dispatchTouchEvent", { type, touchPoints })
