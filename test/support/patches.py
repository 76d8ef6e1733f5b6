"""Pools with quiet patches, and ways to measure parts of their stills and videos."""
from .browser import Tab, until
from .seams import DEEP_LAGOON, Video

LAGOON = {"depth": 140, "ripples": DEEP_LAGOON["ripples"]}
ICONS = dict(left=0, top=0, width=15, height=100)
CLOCK = dict(left=20, top=10, width=60, height=20)

LEVELS = """async (name, box) => {
  const picture = await createImageBitmap(await (await fetch(`/downloads/${name}`)).blob())
  const pen = new OffscreenCanvas(picture.width, picture.height).getContext("2d", { willReadFrequently: true })
  pen.drawImage(picture, 0, 0)
  return pen.getImageData(...box).data
}"""

DISTANCES = f"""async (name, other, box) => {{
  const [ours, theirs] = await Promise.all([name, other].map(it => ({LEVELS})(it, box)))
  const sums = [0, 0, 0, 0]
  for (let at = 0; at < ours.length; at++) sums[at % 4] += Math.abs(ours[at] - theirs[at])
  return sums.slice(0, 3).map(sum => 4 * sum / ours.length)
}}"""

CONTRAST = f"""async (name, box) => {{
  const levels = await ({LEVELS})(name, box)
  const linear = Array.from({{ length: 256 }}, (_, byte) => byte / 255)
    .map(it => it <= 0.04045 ? it / 12.92 : ((it + 0.055) / 1.055) ** 2.4)
  let brightest = 0
  for (let at = 0; at < levels.length; at += 4) {{
    const luminance = 0.2126 * linear[levels[at]] + 0.7152 * linear[levels[at + 1]] + 0.0722 * linear[levels[at + 2]]
    brightest = Math.max(brightest, luminance)
  }}

  return 1.05 / (brightest + 0.05)
}}"""


def with_ripples_off(scene):
    return {**scene, "ripples": [{**ripple, "is_on": False} for ripple in scene["ripples"]]}


def shown_contrast(page):
    return float(until("the contrast", lambda: page.text(".readability strong")))


def make_readable(page):
    page.click("Patches", "Make white text readable")
    until("readable text", lambda: shown_contrast(page) >= 4.5)


def check_video_with_icons(page, what, scene):
    """Saves a Small video with a readable Icons patch, and expects it to hold still and not snap."""
    page.show({**scene, "patches": [ICONS]})
    make_readable(page)
    video = Video(page.browser, page.save("mp4", "Small"), patch=[0, 0, 192, 720])
    video.expect_no_snap(what, 30 * scene.get("seconds", 12))
    assert len(video.changes) == len(video.details)
    assert max(video.changes) < 1.5, f"the patch in {what} changes by {max(video.changes):.2f} levels"
    return video


class Stills:
    """Saves stills under names of their own. A box is a left, top, width and height in pixels."""

    def __init__(self, page):
        self.page, self.count, self.viewer = page, 0, Tab(page.browser)
        self.viewer.visit("/blank.html")

    def save(self, size="HD"):
        file = self.page.save("png", size)
        self.count += 1
        return file.rename(file.with_name(f"{self.count}.png")).name

    def of(self, scene, frame=0):
        """Saves an HD still with the patches' outlines showing."""
        self.page.show(scene)
        self.page.click("Patches")
        self.page.seek(frame)
        return self.save()

    def distance(self, name, other, box):
        """The mean difference in red, green or blue, whichever is greatest."""
        return max(self.viewer.run(DISTANCES, name, other, box))

    def contrast(self, name, box):
        """White text's contrast with the brightest pixel."""
        return self.viewer.run(CONTRAST, name, box)
