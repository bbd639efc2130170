#!/usr/bin/env node
// While the player keeps clicking in one place, each click hangs or lifts one coin there, and changes
// nothing else. This tries every dark joint of every bridge. It's a script so that the clicks can
// come quickly, and be counted by the browser as double and triple ones.
import assert from "node:assert/strict"
import { withChromium } from "./support/chromium.mjs"
import { bridges, emulate, joint, layout, middleOf, mouse, openDeal, pick, settle, touch } from "./support/device.mjs"

// How far each click is from the first, in pixels.
const still = Array(6).fill([0, 0])
const shaky = [[0, 0], [3, -3], [-4, 2], [0, -5], [4, 4], [-3, -4]]

const hands = [
  { name: "a still mouse", above: 0, shakes: still },
  { name: "a shaky mouse", above: 6, shakes: shaky },
  { name: "a shaky finger", above: 3, shakes: shaky, device: { width: 390, isTouch: true } },
]

async function click(tab, hand, place, index) {
  const [dx, dy] = hand.shakes[index], point = { x: place.x + dx, y: place.y + dy }
  if (hand.device?.isTouch) {
    await touch(tab, "touchStart", point)
    await touch(tab, "touchEnd")
  } else {
    for (const type of ["mousePressed", "mouseReleased"]) await mouse(tab, type, point, { clickCount: index + 1 })
  }

  await settle(tab)
}

async function play(openTab, bridge, hand) {
  const tab = await openTab()
  await emulate(tab, hand.device)
  await openDeal(tab, bridge, 1)

  // Nothing here looks at the screen, and painting it would take most of the time.
  await tab.run(() => { document.documentElement.style.opacity = 0 })

  // With the pencil out, any click that reaches a strut leaves a mark.
  for (const words of ["Solo", "Suspect"]) await pick(tab, words)

  const empty = await tab.run(layout)
  for (const name of await tab.run(() => [...document.querySelectorAll(".pin[role=button]")].map(pin => pin.textContent))) {
    const clickSixTimes = async (place, counts) => {
      for (const [index, count] of counts.entries()) {
        await click(tab, hand, place, index)
        const seen = await tab.run(layout)
        assert.deepEqual(seen, { ...empty, stacks: count ? name + count : "", canUndo: true },
          `With ${hand.name}, the ${bridge}'s ${name} should have ${count} coins, and all else be as it was: ${JSON.stringify(seen)}`)
      }
    }

    const head = await middleOf(tab, `${joint(name)} .head`)
    await clickSixTimes({ x: head.x, y: head.y - hand.above }, [1, 2, 3, 4, 5, 6])
    await clickSixTimes(await middleOf(tab, ".count-disk"), [5, 4, 3, 2, 1, 0])
  }

  await tab.close()
}

await withChromium(async openTab => {
  for (const hand of hands) await Promise.all(bridges.map(bridge => play(openTab, bridge, hand)))
})
