#!/usr/bin/env python3
"""A video that can't be checked is saved as key frames, and plays each frame of the loop in order."""
from support.browser import open_browser
from support.page import FRAME_COUNT, Page
from support.videos import Video, check_video

with open_browser() as browser:
    assert check_video(Page(browser, setup="delete window.VideoDecoder"), "Small") == b"avc1"
    assert len(Video(browser, next(browser.downloads.glob("*.mp4"))).keys) == FRAME_COUNT
