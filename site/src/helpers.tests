import test_tabs { BrowserTab, TestColor, css, open_blank_tab, wait }

pub fn pool() -> Text { css(".pool canvas") }

// Opens the page paused at its first frame, as it is for someone who has asked for less motion.
pub fn open_paused(address: Str = "/", browser: Str = "tab") -> BrowserTab {
  tab = open_blank_tab(browser: browser)
  tab.set_reduced_motion(true)
  tab.visit(address)
  settle()
  tab
}

// Waits for the picture to be drawn in full.
pub fn settle() { wait(500ms) }

// The canvas's colors at a few points, which are enough to tell one picture from another.
pub fn glimpse(tab: BrowserTab) -> List<TestColor> {
  settle()
  List.filled_by(6, at => tab.color_at(pool(), 15.0 + 33.0 * F64(at), 20.0 + 70.0 * F64(at)))
}

pub fn meter(tab: BrowserTab) -> List<Text> {
  settle()
  tab.texts(css(".meter dd"))
}
