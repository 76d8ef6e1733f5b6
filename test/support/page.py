"""Uses the page by its controls."""
import base64
import json

from .browser import Tab, until

# In centimeters, and in pixels to a centimeter.
SHAPES = {"wide": (160, 90), "laptop": (160, 100), "ultrawide": (210, 90), "phone": (90, 200)}
ZOOMS = {"Small": 8, "HD": 12, "4K": 24, "5K": 32}

# In a loop of two seconds these make 2 and 3 cycles, so no two of its frames are alike.
FRAME_COUNT = 60
RIPPLES = [
    {"x": 190, "y": 280, "wavelength": 30, "tempo": 55, "reach": 120},
    {"x": 780, "y": 620, "wavelength": 21, "tempo": 85, "reach": 120},
]

CLICK = """label => {
  const buttons = [...document.querySelectorAll("button")]
  const button = buttons.find(it => it.textContent === label || it.ariaLabel === label)
  button?.click()
  return button !== undefined
}"""

SLIDE = """(label, value) => {
  const slider = document.querySelector(`[aria-label=${label}]`)
  slider.value = value
  for (const type of ["input", "change"]) slider.dispatchEvent(new Event(type, { bubbles: true }))
}"""

# Level 1 of H.264 is too small for any of the page's videos, just as the page's own level is for
# the largest. So this reaches VP9 the way that they do, without the minutes that they take.
OUTGROW_H264 = """
  const configure = VideoEncoder.prototype.configure
  VideoEncoder.prototype.configure = function (settings) {
    configure.call(this, { ...settings, codec: settings.codec.replace(/(avc1.{5})../, "$10a") })
  }
"""


def link_to(scene):
    return f"/site/#pool={base64.b64encode(json.dumps(scene).encode()).decode()}"


class Page(Tab):
    def __init__(self, browser, shape="wide", setup=""):
        super().__init__(browser, setup)
        self.shape = SHAPES[shape]
        scene = {"ripples": RIPPLES, "seconds": 2, "shape": shape, "depth": 20}

        # A change has the link's pool remembered, so the second visit never draws any other.
        self.open_pool(link_to(scene))
        self.run(SLIDE, "Depth", 120)
        self.open_pool("/site/?again")

    def open_pool(self, path):
        self.visit(path)
        until("the pool", lambda: self.text(".clock") == "0.0 / 2 s")

    def show(self, scene):
        self.shape = SHAPES[scene.get("shape", "wide")]
        self.visit("/blank.html")
        self.visit(link_to(scene))
        until("the link's pool", lambda: self.text("[aria-label=Undo]:enabled") is not None)

    def click(self, *labels):
        for label in labels:
            until(f"the button {label}", lambda: self.run(CLICK, label))

    def seek(self, frame):
        self.run(SLIDE, "Frame", frame)

    def shown_contrast(self):
        return float(until("the contrast", lambda: self.text(".readability strong")))

    def make_readable(self):
        self.click("Patches", "Make white text readable")
        until("readable text", lambda: self.shown_contrast() >= 4.5)

    def pixels_at(self, size):
        return [side * ZOOMS[size] for side in self.shape]

    def save(self, extension, size):
        """Saves an mp4 or a png, and gives its path."""
        width, height = self.pixels_at(size)
        file = self.browser.downloads / f"pool-{width}x{height}.{extension}"
        self.click("Save…", {"mp4": "Looping video", "png": "Still"}[extension], size, "Download")

        # Chromium holds the name with an empty file, and then moves the whole download onto it.
        def has_arrived():
            return file.exists() and file.stat().st_size > 0

        outcome = until(file.name, lambda: self.text("dialog [role=alert]") or has_arrived(), 480)
        assert outcome is True, f"{file.name}: {outcome}"
        return file
