#!/usr/bin/env python3
"""Saves and plays a video of every shape at every size, which takes about ten minutes.

Run `stet build` and then this, from the project's top.
"""
import sys

sys.path.append("test")
from support.browser import open_browser
from support.page import SHAPES, Page
from support.videos import check_video

for shape in SHAPES:
    for size in ["Small", "HD", "4K"]:
        with open_browser() as browser:
            check_video(Page(browser, shape), size, frames=[0, 1, 30, 58, 59])
        print(f"{shape} at {size}: passed", flush=True)
