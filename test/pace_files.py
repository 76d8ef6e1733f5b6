#!/usr/bin/env python3
"""At half the pace, a still, a video and the full screen take twice as long to get to a picture."""
from support.browser import open_browser, until
from support.page import SLIDE, Page
from support.patches import LAGOON, Stills
from support.pictures import MOST_DISTANCE, SEEK_VIDEO, SKETCH, distance, open_file
from support.seams import Video

RHYTHMS = [20, 40, 20, 40]
TEST_POOL = {**LAGOON, "ripples": [{**it, "tempo": tempo} for it, tempo in zip(LAGOON["ripples"], RHYTHMS)]}

with open_browser() as browser:
    page = Page(browser)
    stills = Stills(page)

    def still_at(frame):
        page.seek(frame)
        return browser.downloads / stills.save()

    page.show(TEST_POOL)
    full_pace = [still_at(frame) for frame in (29, 30, 31)]

    # Lagoon's nets are too fine to judge by a phone's canvas, so the stills are the measure.
    sketches = [open_file(browser, "img", still).run(SKETCH, "img", page.shape) for still in full_pace]

    def expect_frame_30(what, sketch):
        before, own, after = (distance(sketch, other) for other in sketches)
        assert own < min(before, after, MOST_DISTANCE), (
            f"{what} is {own:.1f} levels from frame 30 at full pace, "
            f"and {before:.1f} and {after:.1f} from those on either side"
        )

    page.click("Loop")
    page.run(SLIDE, "Pace", 50)
    assert still_at(60).read_bytes() == full_pace[1].read_bytes(), "the still at 2 s is another picture"

    file = page.save("mp4", "Small")
    page.click("Fill the screen")
    until("the full picture", lambda: page.run("() => document.querySelector('.filling canvas')?.height >= 800"))
    expect_frame_30("the full screen at 2 s", page.run(SKETCH, ".pool canvas", page.shape))

    Video(browser, file).expect_no_snap("the video at half pace", 360)
    player = open_file(browser, "video", file)
    seconds = player.run("() => document.querySelector('video').duration")
    assert seconds == 12, f"the video lasts {seconds} s"
    player.run(SEEK_VIDEO, 60)
    expect_frame_30("the video's frame 60", player.run(SKETCH, "video", page.shape))
