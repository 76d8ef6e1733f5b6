#!/usr/bin/env python3
"""A video that H.264 can't hold is saved as VP9, and plays each frame of the loop in order."""
from support.browser import open_browser
from support.page import OUTGROW_H264, Page
from support.videos import check_video

with open_browser() as browser:
    assert check_video(Page(browser, setup=OUTGROW_H264), "Small") == b"vp09"
