#!/usr/bin/env python3
"""A video is saved as H.264, and plays each frame of the loop in order."""
from support.browser import open_browser
from support.page import Page
from support.videos import check_video

with open_browser() as browser:
    assert check_video(Page(browser), "Small") == b"avc1"
