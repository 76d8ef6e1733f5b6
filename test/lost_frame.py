#!/usr/bin/env python3
"""Frames that can't be drawn get a notice, and the picture carries on once they can be."""
from support.browser import open_browser, until
from support.page import Page
from support.pictures import SKETCH, frames_on_screen

# While `is_broken` is set, `trip` throws as a browser does when it's short of memory.
SETUP = """
  Object.defineProperty(navigator, "hardwareConcurrency", { value: 2 })
  window.trips = 0
  const trip = () => {
    if (!window.is_broken) return
    trips += 1
    throw new RangeError("Out of memory")
  }
  window.ImageData = new Proxy(ImageData, { construct: (real, all) => (trip(), new real(...all)) })
"""

with open_browser() as browser:
    page = Page(browser, setup=SETUP)
    frames = frames_on_screen(page, count=3)
    page.run("() => window.is_broken = true")
    page.seek(9)
    until("a frame to be lost", lambda: page.run("() => trips"))
    page.run("() => window.is_broken = false")
    page.seek(1)
    until("the next frame", lambda: page.run(SKETCH, ".pool canvas", page.shape) == frames[1], 20)
