import test_tabs { TestColor, css, open_tab, wait }
import ./helpers { glimpse, meter, open_paused, pool }
import ./pool/picture
import ./pool/presets { Preset }

with test_tabs

test "the loop plays by itself, and holds still when it's paused" {
  tab = open_tab("/")
  tab.set_frame_rate(4)
  expect glimpse(tab) != glimpse(tab)
  tab.click("Pause")
  expect glimpse(tab) == glimpse(tab)
}

test "the loop plays in real time, and goes on past its end" {
  tab = open_paused()
  tab.set_frame_rate(4)
  tab.type("Frame", "330")
  expect tab.texts(css(".clock")) == ["11.0 / 12 s"]
  tab.click("Play")
  wait(500ms)
  before = tab.value("Frame").to_int() else panic("a slider holds a number")
  wait(2s)
  expect tab.value("Frame") == "{before + 60 - 360}"
}

test "the canvas and the meter show the frame that's chosen" {
  tab = open_paused()
  tab.resize(352, 800)
  tab.type("Frame", "45")
  expected = picture.render(Preset.lagoon.scene(), 45, 2)
  expect meter(tab)
    == ["{expected.meter.darkest.to_fixed(2)}×", "1.00×", "{expected.meter.brightest.to_fixed(1)}×"]
  for (x, y) in [(3, 4), (300, 20), (160, 90), (40, 170)] {
    [r, g, b, a, ..] = expected.pixels[(y * 320 + x) * 4..] else panic("it's in the picture")
    expect tab.color_at(pool(), F64(x), F64(y)) == TestColor { r, g, b, a }
  }
}
