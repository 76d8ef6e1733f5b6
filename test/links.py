#!/usr/bin/env python3
"""Whatever the clipboard does, "Copy a link" gives a link that opens the pool that's showing."""
from support.browser import Tab, open_browser, until
from support.page import Page

REFUSED = """
  navigator.clipboard.writeText = navigator.clipboard.write = async () => {
    throw new DOMException("Write permission denied.", "NotAllowedError")
  }
"""

SELECTED = """() => {
  const field = document.activeElement
  return field.value?.slice(field.selectionStart, field.selectionEnd)
}"""


def skip_a_minute(page):
    start = page.run("() => performance.now()")
    page.send("Emulation.setVirtualTimePolicy", policy="advance", budget=61_000)
    until("a minute to pass", lambda: page.run("() => performance.now()") > start + 60_000)


with open_browser() as browser:
    page = Page(browser, setup=REFUSED)
    page.click("Raindrops", "Copy a link")
    link = until("a link that's selected", lambda: page.run(SELECTED), 10)
    friend = Tab(browser)
    friend.visit(link.removeprefix(browser.origin))
    until("Raindrops", lambda: friend.run("() => location.hash") and "Raindrops" == friend.run(
        "() => document.querySelector('.gallery [aria-pressed=true]')?.textContent"
    ))
    skip_a_minute(page)
    assert page.run(SELECTED) == link
