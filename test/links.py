#!/usr/bin/env python3
"""Whatever the clipboard does, "Copy a link" gives a link that opens the pool that's showing."""
import base64
import json

from support.browser import Tab, open_browser, until
from support.page import Page

WORKS = "navigator.clipboard.writeText = async text => { window.copied = text }"
REFUSAL = "{ throw new DOMException('Write permission denied.', 'NotAllowedError') }"
BROKEN = {
    "refused": f"navigator.clipboard.writeText = async () => {REFUSAL}",
    "throwing": f"navigator.clipboard.writeText = () => {REFUSAL}",
    "empty": "delete Clipboard.prototype.writeText",
    "missing": "delete Navigator.prototype.clipboard",
    "undefined": "Object.defineProperty(navigator, 'clipboard', { value: undefined })",
}

SELECTED = """() => {
  const field = document.activeElement
  return field.value?.slice(field.selectionStart, field.selectionEnd)
}"""

FITS = """() => {
  const field = document.activeElement
  const box = field.form.getBoundingClientRect()
  return box.left >= 0 && box.right <= 352 && box.top >= 0 && box.bottom <= 800
    && field.scrollHeight <= field.clientHeight && field.scrollWidth <= field.clientWidth
    && document.documentElement.scrollWidth <= 352
}"""

# This pool has the longest link.
RIPPLE = {"x": 1000, "y": 1000, "strength": 100, "is_on": False}
CROWDED = {"ripples": [RIPPLE] * 8, "shape": "ultrawide", "glaze": "cobalt", "tile_size": "mosaic"}


def pool_of(link):
    return json.loads(base64.b64decode(link.partition("#pool=")[2]))


def shown_link(page, clipboard):
    page.click("Copy a link")
    link = until(f"a selected link where the clipboard is {clipboard}", lambda: page.run(SELECTED), 10)
    until("the whole link to be on the screen", lambda: page.run(FITS), 10)
    return link


def skip_a_minute(page):
    start = page.run("() => performance.now()")
    page.send("Emulation.setVirtualTimePolicy", policy="advance", budget=61_000)
    until("a minute to pass", lambda: page.run("() => performance.now()") > start + 60_000)


with open_browser() as browser:
    page = Page(browser, setup=WORKS)
    page.click("Raindrops", "Copy a link")
    until("the toast", lambda: "Copied a link to this pool." in (page.text(".toast") or ""))
    assert page.text("dialog") is None
    copied = page.run("() => copied")

    friend = Tab(browser)
    page.click("Lido")
    friend.visit(copied.removeprefix(browser.origin))
    until("Raindrops", lambda: friend.text(".gallery [aria-pressed=true]") == "Raindrops")

    for clipboard, setup in BROKEN.items():
        page = Page(browser, setup=setup)
        page.click("Raindrops")
        assert shown_link(page, clipboard) == copied
        page.click("Done")
        until("the link to go", lambda: page.text("dialog") is None)

    page.show(CROWDED)
    assert len(pool_of(shown_link(page, clipboard))["ripples"]) == 8

    # A search can change the pool while its link is showing.
    page.click("Done", "Lagoon", "Find the sharpest depth")
    assert pool_of(shown_link(page, clipboard))["depth"] == 140
    peak = until("the search to end", lambda: page.text(".peak"), 240)
    link = until("the link to be selected again", lambda: page.run(SELECTED), 10)
    assert f"{pool_of(link)['depth']} cm" == peak != "140 cm"
    skip_a_minute(page)
    assert page.run(SELECTED) == link
