import test_tabs { css, open_tab, wait }
import ./helpers { expect_picture, glimpse, open_paused, open_small }
import ./pool/presets { Preset }

with test_tabs

test "the loop plays by itself, and holds still when it's paused" {
  tab = open_tab("/")
  tab.set_frame_rate(4)
  expect glimpse(tab) != glimpse(tab)
  tab.click("Pause")
  expect glimpse(tab) == glimpse(tab)
}

test "the loop plays in real time, and goes on past its end" {
  tab = open_paused()
  tab.set_frame_rate(4)
  tab.type("Frame", "330")
  expect tab.texts(css(".clock")) == ["11.0 / 12 s"]
  tab.click("Play")
  wait(500ms)
  before = tab.value("Frame").to_int() else panic("a slider holds a number")
  wait(2s)
  expect tab.value("Frame") == "{before + 60 - 360}"
}

test "the canvas and the meter show the frame that's chosen" {
  tab = open_small()
  tab.type("Frame", "45")
  expect_picture(tab, Preset.lagoon.scene(), frame: 45)
}
