import test_tabs { css }
import ./hands { along }
import ./helpers { expect_picture, open_loop, open_paused, open_small, remembered }
import ./pool/presets { Preset }

with test_tabs

test "a preset replaces the pool but keeps its shape, and can be undone" {
  tab = open_small()
  for button in ["Tiles and shape", "16:10", "Raindrops"] { tab.click(button) }
  expect tab.texts(css(".gallery [aria-pressed=true]")) == ["Raindrops"]
  expect_picture(tab, Scene { ..Preset.raindrops.scene(), shape: :laptop })
  tab.click("Undo")
  expect tab.texts(css(".gallery [aria-pressed=true]")) == ["Lagoon"]
}

test "a preset at another pace no longer counts as chosen, and choosing it again resets the pace" {
  tab = open_loop(Scene { ..Preset.lagoon.scene(), pace: 50 })
  expect tab.count(css(".gallery [aria-pressed=true]")) == 0
  tab.click("Lagoon")
  expect tab.value("Pace") == "100" and tab.texts(css(".gallery [aria-pressed=true]")) == ["Lagoon"]
}

test "each thumbnail shows its own pool" {
  tab = open_small()
  lagoon = tab.color_at(css(".gallery button:nth-child(1) canvas"), 9.0, 9.0)
  shallows = tab.color_at(css(".gallery button:nth-child(4) canvas"), 9.0, 9.0)
  expect lagoon.b > lagoon.r and shallows.r > shallows.b
}

test "the opening advice shows until something is done, and only a reload brings it back" {
  advice = "Click the water to add a ripple, or drag a number to move one."
  tab = open_paused()
  expect tab.is_visible(advice)
  tab.click("Patches")
  expect not tab.is_visible(advice)
  tab.click("Ripples")
  expect tab.is_visible(advice)
  tab.type("Depth", "100")
  expect not tab.is_visible(advice)
  tab.click("Undo")
  expect tab.value("Depth") == "140" and not tab.is_visible(advice)
  tab.reload()
  expect tab.is_visible(advice)
}

test "Undo in the middle of a mouse's slide takes it back, and Redo brings it back" {
  tab = open_paused()
  tab.point_at("Depth", along(tab, "Depth", 140), 10.0)
  tab.pointer_down()
  tab.point_at("Depth", along(tab, "Depth", 200), 10.0)
  expect tab.value("Depth") == "200" and remembered(tab) is none
  tab.press("ctrl+z")
  tab.pointer_up()
  expect tab.value("Depth") == "140" and tab.texts(css(".shown"))[2] == "140 cm"
  tab.click("Redo")
  expect tab.value("Depth") == "200"
}
