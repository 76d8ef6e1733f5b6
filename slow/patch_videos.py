#!/usr/bin/env python3
"""A patch holds still in a video in either codec, whether it's compact or all key frames.

Run `stet build` and then this, from the project's top. It takes about three minutes.
"""
import sys

sys.path.append("test")
from support.browser import open_browser
from support.page import OUTGROW_H264, Page
from support.pools import BUSIEST, LAGOON
from support.videos import check_video_with_icons

for codec, setup in [("H.264", ""), ("VP9", OUTGROW_H264)]:
    for name, scene in [("Lagoon", LAGOON), ("the busiest water", BUSIEST)]:
        with open_browser() as browser:
            what = f"{name} in {codec}"
            video = check_video_with_icons(Page(browser, setup=setup), what, scene)
            print(f"{what}: {len(video.keys)} key frames, {max(video.changes):.2f} levels at most")
