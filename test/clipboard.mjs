#!/usr/bin/env node
// If the browser won't copy the link, the page says where to find it. It's a script because a page
// test's clipboard never refuses.
import assert from "node:assert/strict"
import { withChromium } from "./support/chromium.mjs"
import { dispatch, emulate, openDeal, press, sendCart, waitFor } from "./support/device.mjs"

await withChromium(async openTab => {
  const tab = await openTab()
  await emulate(tab)
  await openDeal(tab, "viaduct", 54975)
  await tab.run(dispatch, "[aria-label='Replace EF']", "click")
  await sendCart(tab)

  await tab.run(() => { navigator.clipboard.writeText = () => Promise.reject(new DOMException("", "NotAllowedError")) })
  await press(tab, "Share this puzzle")
  await waitFor(tab, ".toast")
  assert.equal(await tab.run(() => document.querySelector(".toast").innerText.split("\n")[0]),
    "This browser wouldn't copy the link. It's in the address bar.")
})
