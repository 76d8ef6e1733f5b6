#!/usr/bin/env python3
"""The left button drags a marker or an outline, and the right one doesn't."""
import time

from support.browser import open_browser, until
from support.page import Page

MIDDLE = """label => {
  const box = document.querySelector(`[aria-label="${label}"]`)?.getBoundingClientRect()
  return box && [box.x + box.width / 2, box.y + box.height / 2]
}"""


def is_dragged(page, label, button):
    x, y = until(label, lambda: page.run(MIDDLE, label))
    for event, right in [("mousePressed", 0), ("mouseMoved", 100), ("mouseReleased", 100)]:
        page.send("Input.dispatchMouseEvent", type=event, x=x + right, y=y, button=button, clickCount=1)
    time.sleep(0.5)
    return page.run(MIDDLE, label) != [x, y]


with open_browser() as browser:
    page = Page(browser)
    page.send("Emulation.setDeviceMetricsOverride", width=1280, height=800, mobile=False, deviceScaleFactor=1)
    for buttons, label in [(["Lagoon"], "Move ripple 2"), (["Patches", "Add Icons"], "Move patch 1")]:
        page.click(*buttons)
        assert not is_dragged(page, label, "right"), f"the right button can {label.lower()}"
        assert is_dragged(page, label, "left"), f"the left button can't {label.lower()}"
