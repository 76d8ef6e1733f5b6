"""Saves stills, and measures parts of them."""
from .browser import Tab
from .pictures import DIFFERENCE, SKETCH, open_file

LEVELS = """async (name, box) => {
  const picture = await createImageBitmap(await (await fetch(`/downloads/${name}`)).blob())
  const pen = new OffscreenCanvas(picture.width, picture.height).getContext("2d", { willReadFrequently: true })
  pen.drawImage(picture, 0, 0)
  return pen.getImageData(...box).data
}"""

COMPARE = f"""async (name, other, box) =>
  ({DIFFERENCE})(...await Promise.all([name, other].map(it => ({LEVELS})(it, box))))"""

CONTRAST = f"""async (name, box) => {{
  const levels = await ({LEVELS})(name, box)
  const linear = Array.from({{ length: 256 }}, (_, byte) => byte / 255)
    .map(it => it <= 0.04045 ? it / 12.92 : ((it + 0.055) / 1.055) ** 2.4)
  let brightest = 0
  for (let at = 0; at < levels.length; at += 4) {{
    const luminance = 0.2126 * linear[levels[at]] + 0.7152 * linear[levels[at + 1]] + 0.0722 * linear[levels[at + 2]]
    brightest = Math.max(brightest, luminance)
  }}

  return 1.05 / (brightest + 0.05)
}}"""


class Stills:
    """Saves stills under names of their own. A box is a left, top, width and height in pixels."""

    def __init__(self, page):
        self.page, self.count, self.viewer = page, 0, Tab(page.browser)
        self.viewer.visit("/blank.html")

    def save(self, size="HD"):
        file = self.page.save("png", size)
        self.count += 1
        return file.rename(file.with_name(f"{self.count}.png")).name

    def of(self, scene, frame=0):
        """Saves an HD still with the patches' outlines showing."""
        self.page.show(scene)
        self.page.click("Patches")
        self.page.seek(frame)
        return self.save()

    def file(self, name):
        return self.page.browser.downloads / name

    def sketch(self, name):
        return open_file(self.page.browser, "img", self.file(name)).run(SKETCH, "img", self.page.shape)

    def difference(self, name, other, box):
        return self.viewer.run(COMPARE, name, other, box)

    def contrast(self, name, box):
        """White text's contrast with the brightest pixel."""
        return self.viewer.run(CONTRAST, name, box)
