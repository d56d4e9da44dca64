// A tab's mouse, finger and keys. A point is `{ x, y }`, in pixels from the window's top left corner.
const buttonBits = { none: 0, left: 1, right: 2 }
const keyCodes = { " ": 32, F8: 119 }

// `send` sends the tab a DevTools command.
export function inputDevices(send) {
  const sendMouse = (type, point, button, held, clickCount) =>
    send("Input.dispatchMouseEvent", { type, ...point, button, buttons: buttonBits[held], clickCount })

  const mouse = {
    press: (point, button = "left") => sendMouse("mousePressed", point, button, button, 1),
    drag: (point, button = "left") => sendMouse("mouseMoved", point, button, button, 0),
    release: (point, button = "left") => sendMouse("mouseReleased", point, button, "none", 1),
    hover: point => sendMouse("mouseMoved", point, "none", "none", 0),
  }

  const sendTouch = (type, touchPoints) => send("Input.dispatchTouchEvent", { type, touchPoints })

  const finger = {
    land: point => sendTouch("touchStart", [point]),
    slide: point => sendTouch("touchMove", [point]),
    lift: () => sendTouch("touchEnd", []),
  }

  async function pressKey(key) {
    for (const type of ["keyDown", "keyUp"]) {
      await send("Input.dispatchKeyEvent", { type, key, windowsVirtualKeyCode: keyCodes[key] })
    }
  }

  return { mouse, finger, pressKey }
}
