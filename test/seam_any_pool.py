#!/usr/bin/env python3
"""No pool's video snaps, and calm water's stays small. slow/every_seam.py tries many more."""
from support.browser import open_browser
from support.page import OUTGROW_H264, Page
from support.seams import any_pool, save_seamless

for setup, seeds in [("", [1, 2]), (OUTGROW_H264, [3, 4])]:
    with open_browser() as browser:
        for seed in seeds:
            save_seamless(Page(browser, setup=setup), f"pool {seed}", any_pool(seed))

with open_browser() as browser:
    assert save_seamless(Page(browser), "calm water", {"seconds": 2}).size < 100_000
