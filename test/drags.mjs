#!/usr/bin/env node
// A drag is called off when the window loses the focus, and only the main button starts one. It's a
// script because a page test has neither another window nor a middle button.
import assert from "node:assert/strict"
import { withChromium } from "./support/chromium.mjs"
import { dispatch, emulate, joint, layout, middleOf, mouse, openDeal, press, settle } from "./support/device.mjs"

await withChromium(async openTab => {
  const tab = await openTab()
  await emulate(tab)
  await openDeal(tab, "footbridge", 3)

  async function expectStacks(stacks) {
    await settle(tab)
    assert.deepEqual(await tab.run(layout), { stacks, gauges: "B E", marksAndSpares: 0, canUndo: true })
  }

  // Takes the stack over D, and returns a function that lets go of it there.
  async function carryStack(button) {
    const over = await middleOf(tab, joint("D"))
    await mouse(tab, "mousePressed", await middleOf(tab, ".count-disk"), { button })
    await mouse(tab, "mouseMoved", over, { button })
    return () => mouse(tab, "mouseReleased", over, { button })
  }

  await tab.run(dispatch, joint("C"), "click", { times: 2 })
  await expectStacks("C2")
  const letGo = await carryStack("left")
  await expectStacks("D2")
  await tab.run(() => { dispatchEvent(new FocusEvent("blur")) })
  await expectStacks("C2")
  await letGo()
  await expectStacks("C2")
  await press(tab, "Undo")
  await expectStacks("C1")

  const letGoOfMiddle = await carryStack("middle")
  await expectStacks("C1")
  await letGoOfMiddle()
  await expectStacks("C1")
})
