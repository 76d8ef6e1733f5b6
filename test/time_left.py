#!/usr/bin/env python3
"""The time that a recording says is left follows the clock, however slow the device is."""
import re

from support.browser import open_browser, until
from support.page import Page

# The page's clock runs this many times too fast, as if the device were that much slower.
SLOW_DEVICE = """
  const now = performance.now.bind(performance)
  performance.now = () => now() * %d
"""

# Gives each thing that's said, and how many seconds before the end it was last seen.
WATCH = """() => {
  const seen = new Map()
  const timer = setInterval(() => {
    const [dialog, seconds] = [document.querySelector("dialog"), performance.now() / 1000]
    if (dialog) return seen.set(dialog.querySelector("[role=status]")?.textContent, seconds)
    clearInterval(timer)
    window.said = [...seen].filter(([words]) => words).map(([words, at]) => [words, seconds - at])
  }, 50)
}"""

for slowness in [4, 100]:
    with open_browser() as browser:
        page = Page(browser, setup=SLOW_DEVICE % slowness)
        page.show({"seconds": 10})
        page.click("Save…", "Small", "Download")
        page.run(WATCH)
        said = until("the video", lambda: page.run("() => window.said && [said]"), 240)[0]
        assert len(said) >= 3, f"the dialog only said {said}"
        ratios = []
        for words, seconds in said:
            count, unit = re.fullmatch(r"About (\d+) (second|minute)s? left\.", words).groups()
            ratios.append(int(count) * (60 if unit == "minute" else 1) / max(seconds, 1))

        # Other work on the machine can upset any one figure, so this goes by the middle one.
        assert 0.5 < sorted(ratios)[len(ratios) // 2] < 2.5, said
