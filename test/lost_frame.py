#!/usr/bin/env python3
"""Wherever a frame is lost, there's a notice, and the picture carries on when it can."""
from support.browser import open_browser, until
from support.page import Page
from support.pictures import SKETCH, frames_on_screen

# The call that `broken` names throws, as in a browser that's short of memory. With two cores, only
# one frame is drawn at a time.
SETUP = """
  Object.defineProperty(navigator, "hardwareConcurrency", { value: 2 })
  const calls = [
    [Worker.prototype, "postMessage"],
    [window, "ImageData"],
    [HTMLCanvasElement.prototype, "getContext"],
    [CanvasRenderingContext2D.prototype, "putImageData"],
  ]

  for (const [owner, name] of calls) {
    const breakable = call => (...all) => {
      if (window.broken === name) throw new RangeError("Out of memory")
      return call(...all)
    }

    const traps = { apply: breakable(Reflect.apply), construct: breakable(Reflect.construct) }
    owner[name] = new Proxy(owner[name], traps)
  }
"""

for call in ["ImageData", "postMessage", "getContext", "putImageData"]:
    with open_browser() as browser:
        page = Page(browser, setup=SETUP)
        frames = frames_on_screen(page, count=3)

        def notice():
            return page.text(".pool [role=alert]")

        def is_showing(frame):
            return page.run(SKETCH, ".pool canvas", page.shape) == frames[frame]

        page.run("name => window.broken = name", call)
        page.seek(9)
        assert until(f"a notice when {call} throws", notice, 20).startswith("The pool couldn't be drawn.")
        page.run("() => window.broken = null")
        page.seek(1)
        until(f"a frame after {call} threw", lambda: is_showing(1) and not notice(), 20)
