#!/usr/bin/env python3
"""A browser that can't draw or save says so, and doesn't leave anyone waiting."""
from support.browser import open_browser, until
from support.page import Page

KINDS = {"still": ("Still", ["HD", "4K", "5K"]), "video": ("Looping video", ["Small", "HD", "4K"])}
CANT_DRAW = "The pool couldn't be drawn. Try reloading the page."
NO_VIDEO = "This browser can't make videos here, but it can save a still."
NO_PEN = "HTMLCanvasElement.prototype.getContext = OffscreenCanvas.prototype.getContext = () => null"

NO_MEMORY = """
  window.ImageData = class extends ImageData {
    constructor(pixels, width, height) {
      if (width > 1000) throw new RangeError("Out of memory")
      super(pixels, width, height)
    }
  }
"""

DROP_A_FRAME = """
  const encode = VideoEncoder.prototype.encode
  VideoEncoder.prototype.encode = function (frame, options) {
    if (frame.timestamp !== 2_000_000) encode.call(this, frame, options)
  }
"""


def expect_text(page, selector, expected, seconds=60):
    found = until(expected, lambda: page.text(selector), seconds)
    assert found.startswith(expected), found


def expect_refusal(page, kind, size=None, notice=None):
    """The size is the smallest, unless it's given. Only a larger one can be made smaller."""
    button, sizes = KINDS[kind]
    page.click("Save…", button, size or sizes[0], "Download")
    advice = "Try a smaller size." if size in sizes[1:] else "Try reloading, or another browser."
    notice = notice or f"This browser couldn't make that {kind}. {advice}"
    expect_text(page, "dialog [role=alert]", notice, seconds=240 if kind == "video" else 60)
    assert page.text("[aria-busy=true]") is None
    assert not list(page.browser.downloads.glob("*"))
    page.click("Cancel")


for missing in ["/worker", ".wasm"]:
    with open_browser(missing) as browser:
        page = Page(browser)
        expect_text(page, ".pool [role=alert]", CANT_DRAW)
        page.click("Find the sharpest depth")
        expect_text(page, ".toast", "The search couldn't run.")
        for kind, (_, sizes) in KINDS.items():
            for size in sizes:
                expect_refusal(page, kind, size)

with open_browser() as browser:
    page = Page(browser, setup=NO_PEN)
    expect_text(page, ".pool [role=alert]", CANT_DRAW)
    expect_refusal(page, "still")

    expect_refusal(Page(browser, setup="delete window.OffscreenCanvas"), "still")
    expect_refusal(Page(browser, setup=NO_MEMORY), "still")
    expect_refusal(Page(browser, setup=DROP_A_FRAME), "video")

    page = Page(browser, setup="delete window.VideoEncoder")
    for size in KINDS["video"][1]:
        expect_refusal(page, "video", size, NO_VIDEO)
    page.save("png", "HD")
