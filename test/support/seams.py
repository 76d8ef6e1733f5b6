"""Decodes a saved video, and judges how evenly its detail runs round the loop."""
import random
import struct

from .browser import Tab
from .page import SHAPES

# A frame's detail is the mean difference in red, green and blue between each pixel and the one on
# its left. Its change is the mean difference from the frame before, in whichever of those colors
# changed most, and is measured in a patch, if that's given as a box of pixels.
MEASURE = """async (name, config, samples, patch) => {
  const file = await (await fetch(`/downloads/${name}`)).blob()
  const [details, changes] = [[], []]
  let first, last
  const measure = frame => {
    const [width, height] = [frame.displayWidth, frame.displayHeight]
    const pen = new OffscreenCanvas(width, height).getContext("2d", { willReadFrequently: true })
    pen.drawImage(frame, 0, 0)
    frame.close()
    details.push(total(pen.getImageData(0, 0, width, height).data, width) / 3 / (width - 1) / height)
    if (!patch) return
    const levels = pen.getImageData(...patch).data
    if (last) changes.push(change(last, levels))
    first ??= levels
    last = levels
  }

  const change = (before, after) => {
    const sums = [0, 0, 0, 0]
    for (let at = 0; at < before.length; at++) sums[at % 4] += Math.abs(before[at] - after[at])
    return 4 * Math.max(...sums) / before.length
  }

  const total = (levels, width) => {
    let sum = 0
    for (let row = 0; row < levels.length; row += 4 * width) {
      for (let at = row + 4; at < row + 4 * width; at++) sum += Math.abs(levels[at] - levels[at - 4])
    }

    return sum
  }

  const decoder = new VideoDecoder({ output: measure, error: () => {} })
  decoder.configure({ ...config, description: config.description && new Uint8Array(config.description) })
  for (const [timestamp, [start, size, type]] of samples.entries()) {
    const data = await file.slice(start, start + size).arrayBuffer()
    decoder.decode(new EncodedVideoChunk({ type, timestamp, data }))
    while (decoder.decodeQueueSize > 2) await new Promise(done => decoder.ondequeue = done)
  }

  await decoder.flush()
  if (patch) changes.push(change(last, first))
  return [details, changes]
}"""


def ring(x, y, wavelength, tempo, reach, strength=50):
    return dict(x=x, y=y, wavelength=wavelength, tempo=tempo, reach=reach, strength=strength)


DEEP = {"depth": 300, "sun_height": 30}
DEEP_LAGOON = {
    **DEEP,
    "ripples": [
        ring(190, 280, 20, 17, 120),
        ring(780, 220, 15, 21, 120),
        ring(560, 780, 24, 14, 120),
        ring(240, 740, 10, 26, 110, 35),
    ],
}

BUSIEST = {
    **DEEP,
    "seconds": 2,
    "ripples": [ring(x, y, 8, 90, 160, 100) for x in (200, 400, 600, 800) for y in (300, 700)],
}


def any_pool(seed):
    """A pool in a two-second loop, from anywhere in the range of each setting."""
    draw = random.Random(seed)
    ranges = [(0, 1000), (0, 1000), (8, 60), (1, 90), (20, 160), (1, 100)]
    return {
        "seconds": 2,
        "ripples": [
            {
                **ring(*(draw.randint(*span) for span in ranges)),
                "kind": draw.choice(["rings", "swell"]),
                "heading": draw.randrange(360),
            }
            for _ in range(draw.randint(1, 8))
        ],
        "depth": draw.randrange(20, 301, 5),
        "sun_height": draw.randint(30, 90),
        "shape": draw.choice(list(SHAPES)),
        "glaze": draw.choice(["aqua", "lido", "cobalt", "jade", "sand", "rose", "lilac", "slate"]),
        "tile_size": draw.choice(["mosaic", "small", "large"]),
    }


def save_seamless(page, what, scene, size="Small"):
    """Saves a video, and expects no snap in it, and no more than a bit for each pixel."""
    page.show(scene)
    file = page.save("mp4", size)
    video = Video(page.browser, file)
    file.unlink()
    frames, (width, height) = 30 * scene.get("seconds", 12), page.pixels_at(size)
    video.expect_no_snap(what, frames)
    assert 8 * video.size <= frames * width * height, f"{what} takes {video.size} bytes"
    return video


class Video:
    def __init__(self, browser, file, patch=None):
        data = file.read_bytes()
        self.size, header = len(data), data[: data.index(b"mdat")]

        def box(name):
            at = header.index(name)
            return header[at + 4 : at - 4 + int.from_bytes(header[at - 4 : at], "big")]

        def numbers(name):
            return [number for (number,) in struct.iter_unpack(">I", box(name))]

        self.keys, start, samples = numbers(b"stss")[2:], numbers(b"stco")[2], []
        for number, size in enumerate(numbers(b"stsz")[3:], 1):
            samples.append([start, size, "key" if number in self.keys else "delta"])
            start += size

        self.config = {"codec": "vp09.00.60.08"}
        if b"avcC" in header:
            self.config = {"codec": f"avc1.{box(b'avcC')[1:4].hex()}", "description": list(box(b"avcC"))}
        player = Tab(browser)
        player.visit("/blank.html")
        self.details, self.changes = player.run(MEASURE, file.name, self.config, samples, patch)

    def expect_no_snap(self, what, frames):
        """Each frame's detail is within a tenth of the next one's, all the way round."""
        assert len(self.details) == frames, f"{what} has {len(self.details)} frames"
        for frame, (one, other) in enumerate(zip(self.details, self.details[1:] + self.details)):
            assert abs(one - other) <= max(one, other) / 10, (
                f"{what} snaps after frame {frame}, from a detail of {one:.2f} to {other:.2f}"
            )
