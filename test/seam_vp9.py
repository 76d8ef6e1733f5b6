#!/usr/bin/env python3
"""The busiest water's video is as detailed in one frame as in the next, in VP9 too."""
from support.browser import open_browser
from support.page import OUTGROW_H264, Page
from support.pools import BUSIEST
from support.videos import save_seamless

with open_browser() as browser:
    video = save_seamless(Page(browser, setup=OUTGROW_H264), "the busiest water", BUSIEST)
    assert min(video.details) > 2.9, f"it's blurred to {min(video.details):.2f}"
