#!/usr/bin/env python3
"""A video that's asked for during a search is of the depth that the search finds."""
from support.browser import open_browser
from support.page import Page
from support.pictures import MOST_DISTANCE, distance
from support.pools import LAGOON
from support.stills import Stills
from support.videos import Player

with open_browser() as browser:
    page = Page(browser)
    stills = Stills(page)
    page.show({**LAGOON, "depth": 40, "seconds": 4})
    page.click("Find the sharpest depth")
    file = page.save("mp4", "Small")
    assert page.text(".peak") == "110 cm"

    still = stills.sketch(stills.save())
    apart = distance(Player(page, file).sketch(0), still)
    assert apart < MOST_DISTANCE, f"the video is {apart:.1f} levels from a still at 110 cm"
