// Reads back what's really on the screen.

// Runs in the page.
async function decode(png) {
  const picture = await createImageBitmap(new Blob([Uint8Array.from(atob(png), letter => letter.charCodeAt(0))]))
  const pen = new OffscreenCanvas(picture.width, picture.height).getContext("2d")
  pen.drawImage(picture, 0, 0)
  const { data, width } = pen.getImageData(0, 0, picture.width, picture.height)
  window.colorAt = (x, y) => data.subarray((Math.round(y * devicePixelRatio) * width + Math.round(x * devicePixelRatio)) * 4).slice(0, 3)
}

// Takes a picture of the window, and runs `code` in the page, where `colorAt(x, y)` then gives a
// pixel's red, green and blue.
export async function withPixels(tab, code, ...values) {
  const { data } = await tab.command("Page.captureScreenshot", { optimizeForSpeed: true })
  await tab.run(decode, data)
  return tab.run(code, ...values)
}
