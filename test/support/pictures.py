"""Compares pictures, whether they're on the page's canvas or in a saved file."""
from .browser import Tab, until
from .page import FRAME_COUNT

# The average red, green and blue of each square centimeter of an element, by which pictures of
# different sizes can be compared.
SKETCH = """(selector, [columns, rows]) => {
  const source = document.querySelector(selector)
  const [width, height] = [source.videoWidth ?? source.width, source.videoHeight ?? source.height]
  const pen = new OffscreenCanvas(width, height).getContext("2d", { willReadFrequently: true })
  pen.drawImage(source, 0, 0)
  const [pixels, zoom] = [pen.getImageData(0, 0, width, height).data, width / columns]
  const sums = new Float64Array(columns * rows * 3)
  for (let at = 0; at < width * height; at++) {
    const square = Math.floor(at / width / zoom) * columns + Math.floor(at % width / zoom)
    for (let color = 0; color < 3; color++) sums[square * 3 + color] += pixels[at * 4 + color]
  }

  return { size: [width, height], levels: Array.from(sums, sum => Math.round(sum / zoom ** 2)) }
}"""

# The mean difference between two lists of pixels in red, green or blue, whichever is greatest.
DIFFERENCE = """(one, other) => {
  const sums = [0, 0, 0, 0]
  for (let at = 0; at < one.length; at++) sums[at % 4] += Math.abs(one[at] - other[at])
  return 4 * Math.max(...sums.slice(0, 3)) / one.length
}"""

OPEN = """async (tag, name) => {
  const viewer = document.body.appendChild(document.createElement(tag))
  viewer.src = URL.createObjectURL(await (await fetch(`/downloads/${name}`)).blob())
  await new Promise((done, fail) => {
    viewer.onload = viewer.onloadeddata = done
    viewer.onerror = () => fail(new Error(`${name} can't be opened`))
  })
}"""

# The canvas is coarser than a file, which puts their sketches of one frame about 2.5 levels apart.
# The next frame is about 6 away.
MOST_DISTANCE = 3.2


def distance(one, other):
    """The average difference between two sketches, in levels from 0 to 255."""
    return sum(abs(a - b) for a, b in zip(one["levels"], other["levels"])) / len(one["levels"])


def expect_frame(what, sketch, three_frames):
    """Expects a sketch to be near the middle one of three frames, and nearer than to the others."""
    before, own, after = (distance(sketch, frame) for frame in three_frames)
    assert own < min(before, after, MOST_DISTANCE), (
        f"{what} is {own:.1f} levels from the right frame, "
        f"and {before:.1f} and {after:.1f} from those on either side"
    )


def frames_on_screen(page, count=FRAME_COUNT):
    """Steps through the loop from its start, and gives a sketch of each frame."""
    until("the first picture", lambda: page.text(".meter"))
    seen = [page.run(SKETCH, ".pool canvas", page.shape)]

    def new_picture():
        showing = page.run(SKETCH, ".pool canvas", page.shape)
        return showing != seen[-1] and showing

    for frame in range(1, count):
        page.seek(frame)
        seen.append(until(f"frame {frame}", new_picture))
    return seen


def open_file(browser, tag, file):
    viewer = Tab(browser)
    viewer.visit("/blank.html")
    viewer.run(OPEN, tag, file.name)
    return viewer
