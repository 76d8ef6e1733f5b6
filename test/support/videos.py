"""Saves videos, plays them, and judges how evenly their detail runs round the loop."""
import struct

from .browser import Tab
from .page import FRAME_COUNT
from .pictures import DIFFERENCE, SKETCH, expect_frame, frames_on_screen, open_file
from .pools import ICONS

SEEK_VIDEO = """frame => new Promise((done, fail) => {
  const video = document.querySelector("video")
  video.onseeked = () => done()
  video.onerror = () => fail(new Error(video.error.message))
  video.currentTime = (frame + 0.5) / 30
})"""

# A frame's detail is the mean difference in red, green and blue between each pixel and the one on
# its left. Its change is its DIFFERENCE from the frame before, and is measured in a patch, if that's
# given as a box of pixels.
MEASURE = """async (name, config, samples, patch) => {
  const file = await (await fetch(`/downloads/${name}`)).blob()
  const [details, changes] = [[], []]
  const difference = %s
  let first, last
  const measure = frame => {
    const [width, height] = [frame.displayWidth, frame.displayHeight]
    const pen = new OffscreenCanvas(width, height).getContext("2d", { willReadFrequently: true })
    pen.drawImage(frame, 0, 0)
    frame.close()
    details.push(total(pen.getImageData(0, 0, width, height).data, width) / 3 / (width - 1) / height)
    if (!patch) return
    const levels = pen.getImageData(...patch).data
    if (last) changes.push(difference(last, levels))
    first ??= levels
    last = levels
  }

  const total = (levels, width) => {
    let sum = 0
    for (let row = 0; row < levels.length; row += 4 * width) {
      for (let at = row + 4; at < row + 4 * width; at++) sum += Math.abs(levels[at] - levels[at - 4])
    }

    return sum
  }

  const decoder = new VideoDecoder({ output: measure, error: () => {} })
  decoder.configure({ ...config, description: config.description && new Uint8Array(config.description) })
  for (const [timestamp, [start, size, type]] of samples.entries()) {
    const data = await file.slice(start, start + size).arrayBuffer()
    decoder.decode(new EncodedVideoChunk({ type, timestamp, data }))
    while (decoder.decodeQueueSize > 2) await new Promise(done => decoder.ondequeue = done)
  }

  await decoder.flush()
  if (patch) changes.push(difference(last, first))
  return [details, changes]
}""" % DIFFERENCE


def check_video(page, size, frames=range(FRAME_COUNT)):
    """Saves a video, expects one loop with these frames in their places, and gives its codec."""
    on_screen = frames_on_screen(page)
    file = page.save("mp4", size)
    player = Player(page, file)
    assert player.seconds == 2, f"{file.name} lasts {player.seconds} s"
    for frame in frames:
        played = player.sketch(frame)
        assert played["size"] == page.pixels_at(size), f"{file.name} is {played['size']}"
        three_frames = [on_screen[(frame + step) % FRAME_COUNT] for step in (-1, 0, 1)]
        expect_frame(f"frame {frame} of {file.name}", played, three_frames)
    return file.read_bytes().partition(b"stsd")[2][12:16]


def check_video_with_icons(page, what, scene):
    """Saves a Small video with a readable Icons patch, and expects it to hold still and not snap."""
    page.show({**scene, "patches": [ICONS]})
    page.make_readable()
    video = Video(page.browser, page.save("mp4", "Small"), patch=[0, 0, 192, 720])
    video.expect_no_snap(what, 30 * scene.get("seconds", 12))
    assert len(video.changes) == len(video.details)
    assert max(video.changes) < 1.5, f"the patch in {what} changes by {max(video.changes):.2f} levels"
    return video


def save_seamless(page, what, scene, size="Small"):
    """Saves a video, and expects no snap in it, and no more than a bit for each pixel."""
    page.show(scene)
    file = page.save("mp4", size)
    video = Video(page.browser, file)
    file.unlink()
    frames, (width, height) = 30 * scene.get("seconds", 12), page.pixels_at(size)
    video.expect_no_snap(what, frames)
    assert 8 * video.size <= frames * width * height, f"{what} takes {video.size} bytes"
    return video


class Player:
    """A saved video in Chromium's own player."""

    def __init__(self, page, file):
        self.tab, self.shape = open_file(page.browser, "video", file), page.shape
        self.seconds = self.tab.run("() => document.querySelector('video').duration")

    def sketch(self, frame):
        self.tab.run(SEEK_VIDEO, frame)
        return self.tab.run(SKETCH, "video", self.shape)


class Video:
    """A saved video, with every frame decoded and measured."""

    def __init__(self, browser, file, patch=None):
        data = file.read_bytes()
        self.size, header = len(data), data[: data.index(b"mdat")]

        def box(name):
            at = header.index(name)
            return header[at + 4 : at - 4 + int.from_bytes(header[at - 4 : at], "big")]

        def numbers(name):
            return [number for (number,) in struct.iter_unpack(">I", box(name))]

        self.keys, start, samples = numbers(b"stss")[2:], numbers(b"stco")[2], []
        for number, size in enumerate(numbers(b"stsz")[3:], 1):
            samples.append([start, size, "key" if number in self.keys else "delta"])
            start += size

        self.config = {"codec": "vp09.00.60.08"}
        if b"avcC" in header:
            self.config = {"codec": f"avc1.{box(b'avcC')[1:4].hex()}", "description": list(box(b"avcC"))}
        player = Tab(browser)
        player.visit("/blank.html")
        self.details, self.changes = player.run(MEASURE, file.name, self.config, samples, patch)

    def expect_no_snap(self, what, frames):
        """Each frame's detail is within a tenth of the next one's, all the way round."""
        assert len(self.details) == frames, f"{what} has {len(self.details)} frames"
        for frame, (one, other) in enumerate(zip(self.details, self.details[1:] + self.details)):
            assert abs(one - other) <= max(one, other) / 10, (
                f"{what} snaps after frame {frame}, from a detail of {one:.2f} to {other:.2f}"
            )
