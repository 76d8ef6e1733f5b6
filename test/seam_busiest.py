#!/usr/bin/env python3
"""A video of the very busiest water is as detailed in one frame as in the next."""
from support.browser import open_browser
from support.page import Page
from support.seams import BUSIEST, Video

with open_browser() as browser:
    page = Page(browser)
    page.show(BUSIEST)
    video = Video(browser, page.save("mp4", "Small"))
    video.expect_no_snap("the busiest water", frames=60)
    assert min(video.details) > 2.9, "it's blurred"
    assert video.size <= 4 * 1_720_000
