#!/usr/bin/env python3
"""README's steps for a first loop go as it says."""
from support.browser import open_browser, until
from support.page import SLIDE, Page
from support.videos import Video

with open_browser() as browser:
    page = Page(browser)
    page.click("Hammam", "Find the sharpest depth")
    assert until("the search to end", lambda: page.text(".peak"), 240) == "115 cm"
    page.click("Loop")
    page.run(SLIDE, "Length", 6)
    page.click("Patches", "Add Clock")
    page.make_readable()
    assert page.shown_contrast() == 4.5
    file = page.save("mp4", "Small")
    assert file.name == "pool-1280x720.mp4"
    Video(browser, file).expect_no_snap("the first loop", 6 * 30)
