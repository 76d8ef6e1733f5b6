#!/usr/bin/env python3
"""In a video of Lagoon, a readable patch holds still all round the loop, and nothing snaps."""
from support.browser import open_browser
from support.page import Page
from support.pools import LAGOON
from support.videos import check_video_with_icons

with open_browser() as browser:
    check_video_with_icons(Page(browser), "Lagoon", LAGOON)
