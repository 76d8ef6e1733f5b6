#!/usr/bin/env python3
"""In a saved still a patch is calm to the byte, has no outline, and reads as the page says."""
from support.browser import open_browser
from support.page import Page
from support.pools import BUSIEST, CLOCK, ICONS, LAGOON, ring, with_ripples_off
from support.stills import Stills

with open_browser() as browser:
    page = Page(browser)
    stills = Stills(page)
    calm, plain = stills.of(with_ripples_off(LAGOON)), stills.of(LAGOON, 150)
    for frame in (0, 150):
        patched = stills.of({**LAGOON, "patches": [ICONS]}, frame)
        assert stills.difference(patched, calm, [0, 0, 288, 1080]) == 0, f"frame {frame} isn't calm"
    for first in (468, 1860):
        difference = stills.difference(patched, plain, [first, 0, 1920 - first, 1080])
        assert difference < 2, f"from column {first} on, the picture is {difference:.2f} levels off"

    assert page.shown_contrast() == 2.1 <= stills.contrast(patched, [0, 0, 288, 1080])
    page.make_readable()
    shown, drawn = page.shown_contrast(), stills.contrast(stills.save("5K"), [0, 0, 768, 2880])
    assert shown <= drawn < shown + 0.1, f"the page says {shown}, and the still has {drawn}"

    wildest = {
        **BUSIEST,
        "shape": "phone",
        "ripples": [ring(500, 200, 8, 90, 160, 100), *BUSIEST["ripples"][1:]],
        "patches": [{**CLOCK, "edge": 5}],
    }

    patched, calm = stills.of(wildest, 23), stills.of(with_ripples_off(wildest))
    assert stills.difference(patched, calm, [216, 240, 648, 480]) == 0, "light has strayed into the patch"
    assert stills.difference(patched, calm, [216, 800, 648, 480]) > 5, "the water is calm outside it too"
