#!/usr/bin/env python3
"""A frame that one worker finishes late doesn't replace a newer one from another."""
import time

from support.browser import open_browser, until
from support.page import Page
from support.pictures import SKETCH, frames_on_screen

# After `hold` is set, the next job waits until `release` is called.
HOLD_A_JOB = """
  Object.defineProperty(navigator, "hardwareConcurrency", { value: 4 })
  const post = Worker.prototype.postMessage
  Worker.prototype.postMessage = function (...message) {
    if (!window.hold) return post.apply(this, message)
    window.hold = false
    window.release = () => new Promise(done => {
      this.addEventListener("message", () => done())
      post.apply(this, message)
    })
  }
"""

with open_browser() as browser:
    page = Page(browser, setup=HOLD_A_JOB)
    frames = frames_on_screen(page, count=4)

    def showing():
        return frames.index(page.run(SKETCH, ".pool canvas", page.shape))

    page.run("() => window.hold = true")
    page.seek(1)
    until("the job to be held", lambda: page.run("() => !window.hold"))
    page.seek(2)
    until("the newer frame", lambda: showing() == 2)
    page.run("() => release()")
    time.sleep(0.5)
    assert showing() == 2, "the picture went back to an older frame"
