import test_tabs { BrowserTab }
import ./helpers { expect_picture, link_to, open_small }
import ./pool/presets { Preset }
import ./pool/scene { Scene }

with test_tabs

fn set_depth(tab: BrowserTab, depth: Int) {
  tab.type("Depth", "{depth}")
  tab.press("enter")
}

// Chooses Hammam in one tab, and opens Lagoon's link in another.
fn open_both() -> (BrowserTab, BrowserTab) {
  own = open_small()
  own.click("Hammam")
  (own, open_small(address: link_to(Preset.lagoon.scene())))
}

fn choose_night_swim(tab: BrowserTab) {
  tab.click("Night swim")
  set_depth(tab, 65)
}

fn expect_after_reload(tab: BrowserTab, scene: Scene) {
  tab.reload()
  expect_picture(tab, scene)
}

test "Undo in a link's tab puts back the pool that its change replaced, and Redo replaces it again" {
  (own, linked) = open_both()
  choose_night_swim(own)
  set_depth(linked, 200)
  linked.click("Undo")
  expect_after_reload(own, Scene { ..Preset.night.scene(), depth: 65 })
  linked.click("Redo")
  expect_after_reload(own, Scene { ..Preset.lagoon.scene(), depth: 200 })
}

test "Undo in a link's tab leaves a pool that another tab has remembered since" {
  (own, linked) = open_both()
  set_depth(linked, 200)
  choose_night_swim(own)
  linked.click("Undo")
  expect_picture(linked, Preset.lagoon.scene())
  expect_after_reload(own, Scene { ..Preset.night.scene(), depth: 65 })
}
