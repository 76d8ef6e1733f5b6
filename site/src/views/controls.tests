import test_tabs { BrowserTab, css }
import ../helpers { along, expect_picture, link_to, open_phone, open_small, remembered }
import ../pool/presets { Preset }
import ../pool/scene { Scene }

with test_tabs

fn touch(tab: BrowserTab, slider: Str, amount: Int, finger: Int = 1) {
  tab.finger_down(slider, along(tab, slider, amount), 12.0, finger: finger)
}

fn slide(tab: BrowserTab, slider: Str, amount: Int, finger: Int = 1) {
  tab.finger_move(slider, along(tab, slider, amount), 12.0, finger: finger)
}

fn page_top(tab: BrowserTab) -> F64 { tab.bounding_box(css("header")).y }

test "a scroll that starts on Depth leaves a link's pool and one's own alone, but a tap sets it" {
  tab = open_phone()
  tab.click("Hammam")
  address = link_to(Scene { ..Preset.lagoon.scene(), depth: 200 })
  tab.visit(address)
  tab.focus("Rippling")
  top = page_top(tab)
  touch(tab, "Depth", 50)
  tab.finger_move("Depth", along(tab, "Depth", 50), 132.0)
  tab.finger_up()
  expect page_top(tab) > top + 50.0
  expect tab.value("Depth") == "200" and tab.address() == address
  expect_picture(open_small(), Preset.hammam.scene())

  touch(tab, "Depth", 50)
  tab.finger_up()
  expect remembered(tab) == Scene { ..Preset.lagoon.scene(), depth: 50 }
  tab.click("Undo")
  expect tab.value("Depth") == "200"
  tab.click("Undo")
  expect_picture(tab, Preset.hammam.scene())
}

test "a canceled slide of the pace comes to nothing, and the same one counts if it's finished" {
  tab = open_phone()
  tab.click("Loop")
  tab.type("Pace", "50")
  tab.click("Undo")
  touch(tab, "Pace", 100)
  slide(tab, "Pace", 165)
  expect tab.value("Pace") == "165"
  tab.cancel_touch()
  expect tab.value("Pace") == "100" and tab.is_disabled("Undo")
  tab.click("Redo")
  expect tab.value("Pace") == "50"

  tab.click("Undo")
  touch(tab, "Pace", 100)
  slide(tab, "Pace", 165)
  tab.finger_up()
  expect tab.value("Pace") == "165"
  tab.reload()
  tab.click("Loop")
  expect tab.value("Pace") == "165"
}
