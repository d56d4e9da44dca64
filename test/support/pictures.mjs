// Measures what can be seen in pictures of a tab. A contrast is WCAG's ratio, from 1 to 21.

// Gives a function from a point to its luminance.
export async function takePicture(tab) {
  const { data } = await tab.send("Page.captureScreenshot")
  const { width, rgba } = await tab.run(decode, data)
  const bytes = Buffer.from(rgba, "base64")
  return (x, y) => {
    const at = 4 * (Math.floor(y) * width + Math.floor(x))
    return 0.2126 * linear(bytes[at]) + 0.7152 * linear(bytes[at + 1]) + 0.0722 * linear(bytes[at + 2])
  }
}

// This runs in the page, which has a decoder for PNG.
async function decode(png) {
  const image = await createImageBitmap(new Blob([Uint8Array.from(atob(png), it => it.charCodeAt())]))
  const pen = new OffscreenCanvas(image.width, image.height).getContext("2d")
  pen.drawImage(image, 0, 0)
  const reader = new FileReader()
  reader.readAsDataURL(new Blob([pen.getImageData(0, 0, image.width, image.height).data]))
  await new Promise(resolve => { reader.onload = resolve })
  return { width: image.width, rgba: reader.result.split(",")[1] }
}

const linear = byte => byte <= 10 ? byte / 255 / 12.92 : ((byte / 255 + 0.055) / 1.055) ** 2.4

export const contrast = (one, other) => (Math.max(one, other) + 0.05) / (Math.min(one, other) + 0.05)

function pixelsOf({ left, top, right, bottom }) {
  const pixels = []
  for (let y = Math.ceil(top); y < bottom - 1; y++) {
    for (let x = Math.ceil(left); x < right - 1; x++) pixels.push([x, y])
  }

  return pixels
}

// The contrast between the lightest and the darkest of a box's pixels.
export function contrastWithin(picture, box) {
  const shades = pixelsOf(box).map(([x, y]) => picture(x, y))
  return contrast(Math.min(...shades), Math.max(...shades))
}

// The most that a pixel of the box, or just outside it, differs between two pictures.
export function contrastBetween(one, other, { left, top, right, bottom }) {
  return pixelsOf({ left: left - 2, top: top - 2, right: right + 3, bottom: bottom + 3 })
    .reduce((most, [x, y]) => Math.max(most, contrast(one(x, y), other(x, y))), 1)
}
