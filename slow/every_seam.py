#!/usr/bin/env python3
"""Looks for a snap in full-length videos and in many drawn pools, which takes about 20 minutes.

Run `stet build` and then this, from the project's top.
"""
import sys

sys.path.append("test")
from support.browser import open_browser
from support.page import OUTGROW_H264, Page
from support.pools import DEEP_LAGOON, any_pool
from support.videos import Video, save_seamless

PRESETS = {"Lagoon": 12, "Lido": 12, "Raindrops": 6, "Shallows": 12, "Hammam": 15, "Night swim": 20}

# Each figure is the detail of a first frame whose grout is crisp.
for size, crisp in [("Small", 3.43), ("HD", 3.01)]:
    with open_browser() as browser:
        video = save_seamless(Page(browser), f"the deep lagoon in {size}", DEEP_LAGOON, size)
        assert min(video.details) > 0.9 * crisp, f"its grout fades to {min(video.details):.2f}"
    print(f"the deep lagoon in {size}: passed", flush=True)

for preset, seconds in PRESETS.items():
    with open_browser() as browser:
        page = Page(browser)
        page.click(preset)
        video = Video(browser, page.save("mp4", "Small"))
        video.expect_no_snap(preset, 30 * seconds)
        assert video.keys == [1], f"{preset} is gentle enough for a compact file"
        assert preset != "Hammam" or min(video.details[0], video.details[-1]) > 4.1
    print(f"{preset}: passed", flush=True)

for seed in range(4, 34):
    with open_browser() as browser:
        page = Page(browser, setup=OUTGROW_H264 if seed % 3 == 1 else "")
        video = save_seamless(page, f"pool {seed}", any_pool(seed), "HD" if seed % 4 == 0 else "Small")
    print(f"pool {seed}: passed, with {len(video.keys)} key frames in {video.size} bytes", flush=True)
