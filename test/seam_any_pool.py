#!/usr/bin/env python3
"""No pool's video snaps. slow/every_seam.py tries many more."""
from support.browser import open_browser
from support.page import OUTGROW_H264, Page
from support.pools import any_pool
from support.videos import save_seamless

for seed, setup in [(1, ""), (2, ""), (3, OUTGROW_H264)]:
    with open_browser() as browser:
        save_seamless(Page(browser, setup=setup), f"pool {seed}", any_pool(seed))
