#!/usr/bin/env python3
"""A video that H.264 can't hold is saved as VP9, and plays each frame of the loop in order."""
from support.browser import open_browser
from support.page import Page
from support.pictures import check_video

# Level 1 of H.264 is too small for any of the page's videos, just as the page's own level is for
# the largest. So this reaches VP9 the way that they do, without the minutes that they take.
OUTGROW_H264 = """
  const configure = VideoEncoder.prototype.configure
  VideoEncoder.prototype.configure = function (settings) {
    configure.call(this, { ...settings, codec: settings.codec.replace(/(avc1.{5})../, "$10a") })
  }
"""

with open_browser() as browser:
    assert check_video(Page(browser, setup=OUTGROW_H264), "Small") == b"vp09"
