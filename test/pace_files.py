#!/usr/bin/env python3
"""At half the pace, a still, a video and the full screen take twice as long to get to a picture."""
from support.browser import open_browser, until
from support.page import SLIDE, Page
from support.pictures import SKETCH, expect_frame
from support.pools import LAGOON
from support.stills import Stills
from support.videos import Player, Video

RHYTHMS = [20, 40, 20, 40]
RIPPLES = [{**ripple, "tempo": tempo} for ripple, tempo in zip(LAGOON["ripples"], RHYTHMS)]

with open_browser() as browser:
    page = Page(browser)
    stills = Stills(page)

    def still_at(frame):
        page.seek(frame)
        return stills.save()

    page.show({**LAGOON, "ripples": RIPPLES})
    full_pace = [still_at(frame) for frame in (29, 30, 31)]

    # Lagoon's nets are too fine to judge by a phone's canvas, so the stills are the measure.
    sketches = [stills.sketch(still) for still in full_pace]

    page.click("Loop")
    page.run(SLIDE, "Pace", 50)
    ours, theirs = (stills.file(still).read_bytes() for still in (still_at(60), full_pace[1]))
    assert ours == theirs, "the still at 2 s is another picture"

    file = page.save("mp4", "Small")
    page.click("Fill the screen")
    until("the full picture", lambda: page.run("() => document.querySelector('.filling canvas')?.height >= 800"))
    expect_frame("the full screen at 2 s", page.run(SKETCH, ".pool canvas", page.shape), sketches)

    Video(browser, file).expect_no_snap("the video at half pace", 360)
    player = Player(page, file)
    assert player.seconds == 12, f"the video lasts {player.seconds} s"
    expect_frame("the video's frame 60", player.sketch(60), sketches)
