#!/usr/bin/env python3
"""The pool and the browser agree on whether the screen is filled, however fast F is pressed."""
import time

from support.browser import open_browser, until
from support.page import Page

# The presses come in one go, so the browser hasn't yet answered the first.
PRESS = """count => {
  const press = { key: "f", code: "KeyF", bubbles: true }
  while (count--) document.body.dispatchEvent(new KeyboardEvent("keydown", press))
}"""

FILLING = "() => [document.fullscreenElement !== null, document.querySelector('.filling') !== null]"

with open_browser() as browser:
    page = Page(browser)
    for was_filling in [False, True]:
        for count in range(1, 5):
            if page.run(FILLING)[0] != was_filling:
                page.run(PRESS, 1)
            until("a fresh start", lambda: page.run(FILLING) == [was_filling] * 2)
            time.sleep(0.5)
            page.run(PRESS, count)
            time.sleep(0.5)
            until(f"agreement after {count} presses", lambda: len(set(page.run(FILLING))) == 1, 20)
