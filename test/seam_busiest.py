#!/usr/bin/env python3
"""A video of the very busiest water is as detailed in one frame as in the next, in each codec."""
from support.browser import open_browser
from support.page import OUTGROW_H264, Page
from support.seams import BUSIEST, save_seamless

for setup in ["", OUTGROW_H264]:
    with open_browser() as browser:
        video = save_seamless(Page(browser, setup=setup), "the busiest water", BUSIEST)
        assert min(video.details) > 2.7, f"it's blurred to {min(video.details):.2f}"
