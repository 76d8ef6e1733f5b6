#!/usr/bin/env python3
"""The pool and the browser agree on whether the screen is filled, however fast F is pressed."""
import time

from support.browser import open_browser
from support.page import Page

# The presses come in one go, so the browser hasn't yet answered the first.
PRESS = """count => {
  const press = { key: "f", code: "KeyF", bubbles: true }
  for (let done = 0; done < count; done++) document.body.dispatchEvent(new KeyboardEvent("keydown", press))
}"""

FILLING = "() => [document.fullscreenElement !== null, document.querySelector('.filling') !== null]"

with open_browser() as browser:
    page = Page(browser)
    page.run(PRESS, 2)
    time.sleep(1)
    assert page.run(FILLING) == [False, False], page.run(FILLING)
