// What the page tests share: opening the page, and reading back what it shows.
import codec
import json
import test_tabs { BrowserTab, TestColor, becomes_true, css, open_blank_tab, wait }
import ./pool/patch { Patches }
import ./pool/picture
import ./pool/samples { lagoon_with }
import ./pool/scene { Scene }

pub fn pool() -> Text { css(".pool canvas") }

pub fn link_to(scene: Scene) -> Text { "/#pool={codec.base64(json.encode(scene))}" }

pub fn remembered(tab: BrowserTab) -> Scene? {
  json.try_decode<Scene>(try tab.stored(:local, "scene"))
}

// Opens the page paused at its first frame, as it is for someone who has asked for less motion.
pub fn open_paused(
  address: Str = "/",
  browser: Str = "tab",
  width: Int = 1280,
  is_touch: Bool = false,
) -> BrowserTab {
  tab = open_blank_tab(browser: browser)
  if is_touch { tab.add_touch_screen() }
  tab.set_reduced_motion(true)
  tab.resize(width, 800)
  tab.visit(address)
  settle()
  tab
}

// The same in a window so narrow that the picture has two pixels to a centimeter, which is quick.
pub fn open_small(address: Str = "/", browser: Str = "tab") -> BrowserTab {
  open_paused(address: address, browser: browser, width: 352)
}

pub fn open_phone() -> BrowserTab { open_paused(width: 352, is_touch: true) }

// Opens Lagoon with these patches, ready to work on them.
pub fn open_patches(patches: Patches, width: Int = 352) -> BrowserTab {
  tab = open_paused(address: link_to(lagoon_with(patches)), width: width)
  tab.click("Patches")
  tab
}

// Opens this pool in a small window, at the Loop tab.
pub fn open_loop(scene: Scene) -> BrowserTab {
  tab = open_small(address: link_to(scene))
  tab.click("Loop")
  tab
}

// The chosen patch's left, top, width, height, soft edge and darkening.
pub fn figures(tab: BrowserTab) -> Text { tab.texts(css("[role=tabpanel] .shown")).join(" ") }

// Expects that a tab from `open_small` is showing this scene.
pub fn expect_picture(tab: BrowserTab, scene: Scene, frame: u16 = 0) {
  expected = picture.render(scene, frame, 2)
  (darkest, brightest) = (expected.meter.darkest, expected.meter.brightest)
  expect meter(tab) == ["{darkest.to_fixed(2)}×", "1.00×", "{brightest.to_fixed(1)}×"]
  for (x, y) in [(3, 4), (300, 20), (160, 90), (40, 170)] {
    [r, g, b, a, ..] =
      expected.pixels[(y * expected.width + x) * 4..] else panic("it's in the picture")
    expect tab.color_at(pool(), F64(x), F64(y)) == TestColor { r, g, b, a }
  }
}

// Waits for the picture to be drawn in full.
pub fn settle() { wait(500ms) }

// The canvas's colors at a few points, which are enough to tell one picture from another.
pub fn glimpse(tab: BrowserTab) -> List<TestColor> {
  settle()
  List.filled_by(6, at => tab.color_at(pool(), 15.0 + 33.0 * F64(at), 20.0 + 70.0 * F64(at)))
}

pub fn meter(tab: BrowserTab) -> List<Text> {
  settle()
  tab.texts(css(".meter dd"))
}

pub const search_button = "Find the sharpest depth"
pub const search_stopped = "The pool changed, so the search stopped."

// Waits for a search to end, with an answer or without.
pub fn wait_for_search(tab: BrowserTab) {
  expect becomes_true(5s, () => tab.is_visible(search_button))
}
