#!/usr/bin/env python3
"""A video that's asked for during a search is of the depth that the search finds."""
from support.browser import open_browser
from support.page import Page
from support.patches import LAGOON, Stills
from support.pictures import MOST_DISTANCE, SEEK_VIDEO, SKETCH, distance, open_file

with open_browser() as browser:
    page = Page(browser)
    stills = Stills(page)
    page.show({**LAGOON, "depth": 40, "seconds": 4})
    page.click("Find the sharpest depth")
    file = page.save("mp4", "Small")
    assert page.text(".peak") == "110 cm"

    still = open_file(browser, "img", browser.downloads / stills.save()).run(SKETCH, "img", page.shape)
    player = open_file(browser, "video", file)
    player.run(SEEK_VIDEO, 0)
    apart = distance(player.run(SKETCH, "video", page.shape), still)
    assert apart < MOST_DISTANCE, f"the video is {apart:.1f} levels from a still at 110 cm"
