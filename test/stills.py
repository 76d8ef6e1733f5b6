#!/usr/bin/env python3
"""A saved still is the picture that's showing, up to the largest size of every shape."""
from support.browser import open_browser, until
from support.page import SHAPES, Page
from support.pictures import MOST_DISTANCE, SKETCH, distance, frames_on_screen, open_file

FINGERPRINT = """async selector => {
  const source = document.querySelector(selector)
  const pen = new OffscreenCanvas(source.width, source.height).getContext("2d")
  pen.drawImage(source, 0, 0)
  const pixels = pen.getImageData(0, 0, source.width, source.height).data
  return new Uint32Array(await crypto.subtle.digest("SHA-256", pixels)).join()
}"""

for shape in SHAPES:
    with open_browser() as browser:
        page = Page(browser, shape)
        showing = frames_on_screen(page, count=4)[-1]
        saved = open_file(browser, "img", page.save("png", "5K")).run(SKETCH, "img", page.shape)
        assert saved["size"] == page.pixels_at("5K"), f"the {shape} still is {saved['size']}"
        assert distance(saved, showing) < MOST_DISTANCE, f"the {shape} still is another picture"

# On a screen that's as fine as the still, the two are the same to the last bit.
with open_browser() as browser:
    page = Page(browser)
    page.set_pixel_ratio(6)
    page.visit("/site/")
    until("the first picture", lambda: page.text(".meter"))
    page.seek(17)
    saved = open_file(browser, "img", page.save("png", "HD")).run(FINGERPRINT, "img")
    until("the canvas to match the still", lambda: page.run(FINGERPRINT, ".pool canvas") == saved)
