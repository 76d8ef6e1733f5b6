#!/usr/bin/env python3
"""A saved video plays each frame of the loop once and in order, with either codec."""
from support.browser import open_browser
from support.page import Page
from support.pictures import check_video

# Level 1 of H.264 is too small for any of the page's videos, just as the page's own level is for
# the largest. So this reaches VP9 the way that they do, without the minutes that they take.
OUTGROW_H264 = """
  const configure = VideoEncoder.prototype.configure
  VideoEncoder.prototype.configure = function (settings) {
    configure.call(this, { ...settings, codec: settings.codec.replace(/(avc1.{5})../, "$10a") })
  }
"""

for setup, codec in [("", b"avc1"), (OUTGROW_H264, b"vp09")]:
    with open_browser() as browser:
        video = check_video(Page(browser, setup=setup), "Small")
        assert video.partition(b"stsd")[2][12:16] == codec, f"the video isn't {codec}"
