import test_tabs { BrowserTab, TestFile, becomes_true, css, role, wait }
import ./helpers { link_to, open_paused, open_small, search_button, wait_for_search }
import ./pool/presets { Preset }
import ./pool/scene { Scene }
import ./video/mp4_reader { contents, table_of, word }

with test_tabs

fn download(tab: BrowserTab) -> TestFile {
  count = tab.downloads().size
  tab.click("Download")
  expect becomes_true(30s, () => tab.count(role(:dialog)) == 0)
  expect tab.downloads().size == count + 1
  tab.downloads()[count]
}

test "a still is a PNG of the size that was promised" {
  set_time_limit(120s)
  tab = open_small()
  for button in ["Tiles and shape", "Phone", "Save…", "Still", "HD"] { tab.click(button) }
  expect tab.has_text(css(".summary"), "A 1080 × 2400 PNG")
  file = download(tab)
  expect file.name == "pool-1080x2400.png" and file.body[1..4] == "PNG"
  expect file.body.be32(16) == 1080 and file.body.be32(20) == 2400
}

fn still_at(tab: BrowserTab, frame: Int) -> List<u8> {
  tab.type("Frame", "{frame}")
  for button in ["Save…", "Still", "HD"] { tab.click(button) }
  download(tab).body
}

test "a still is of the moment that's showing" {
  set_time_limit(120s)
  tab = open_small()

  // This leaves one wave of five cycles, which repeats every 72 frames.
  for _ in 0..3 { tab.click("Remove") }
  first = still_at(tab, 10)
  expect still_at(tab, 82) == first and still_at(tab, 40) != first
}

test "the loop waits while the dialog is open" {
  tab = open_small()
  tab.set_frame_rate(4)
  for button in ["Play", "Save…"] { tab.click(button) }
  frame = tab.texts(css(".clock"))
  wait(1s)
  expect tab.texts(css(".clock")) == frame
  tab.click("Cancel")
  wait(1s)
  expect tab.texts(css(".clock")) != frame and tab.downloads().is_empty()
}

fn click_outside_dialog(tab: BrowserTab) {
  tab.point_at(css("dialog"), -20.0, -20.0)
  tab.pointer_down()
  tab.pointer_up()
}

test "the dialog keeps a size's place between formats, and a click outside closes it unless it's busy" {
  set_time_limit(120s)
  tab = open_paused()
  for (buttons, offer) in [
    (["Save…"][..], "A 1920 × 1080 MP4"),
    (["Still"], "A 3840 × 2160 PNG"),
    (["5K", "Looping video"], "A 3840 × 2160 MP4"),
  ] {
    for button in buttons { tab.click(button) }
    expect tab.has_text(css(".summary"), offer)
  }

  click_outside_dialog(tab)
  expect tab.count(role(:dialog)) == 0
  for button in ["Save…", "Download"] { tab.click(button) }
  click_outside_dialog(tab)
  expect tab.is_visible(role(:progressbar))
  tab.click("Cancel")
}

fn open_short_video() -> BrowserTab {
  tab = open_small()
  tab.click("Loop")
  tab.type("Length", "2")
  for button in ["Save…", "Small"] { tab.click(button) }
  tab
}

test "a video holds exactly one loop, even after one has been canceled" {
  set_time_limit(10m)
  tab = open_short_video()
  tab.click("Download")
  expect tab.is_visible(role(:progressbar)) and tab.is_disabled("Still")
  tab.click("Cancel")
  wait(5s)
  expect tab.downloads().is_empty()

  for button in ["Save…", "Small"] { tab.click(button) }
  expect tab.count(css("dialog .alert")) == 0
  expect tab.has_text(css(".summary"), "A 1280 × 720 MP4 of one 2-second loop")
  file = download(tab)
  expect file.name == "pool-1280x720.mp4"
  timing = contents(file.body, "moov/trak/mdia/mdhd")
  expect (word(timing, 3), word(timing, 4)) == (30_000, 60_000)
  expect table_of(file.body, "stss")[2] == 1
  expect table_of(file.body, "stsz")[3..].sum() == contents(file.body, "mdat").size
}

fn progress(tab: BrowserTab) -> F64 {
  (tab.attribute(role(:progressbar), "value") else "").to_float() else panic("it's a number")
}

// An encoder that refuses its settings has done so by the second batch of frames. Finishing these
// videos takes minutes, which is left to slow/every_video.py.
test "the 4K videos that are too large for H.264 get under way all the same" {
  set_time_limit(10m)
  tab = open_small()
  tab.click("Loop")
  tab.type("Length", "2")
  shape = each("21:9", "Phone")
  for button in ["Tiles and shape", shape, "Save…", "4K", "Download"] { tab.click(button) }
  expect becomes_true(5s, () => tab.count(css("dialog .alert")) > 0 or progress(tab) >= 0.1)
  expect tab.count(css("dialog .alert")) == 0
  tab.click("Cancel")
}

fn time_left(tab: BrowserTab) -> List<Text> {
  tab.texts(css("dialog [role=status]")).filter(words => not words.is_empty())
}

test "a recording says how long is left once it has a speed of its own, and a still doesn't" {
  set_time_limit(10m)
  tab = open_small()
  for size in ["4K", "Small"] {
    for button in ["Save…", size] { tab.click(button) }
    expect time_left(tab).is_empty() and not tab.has_text(css("dialog"), "minutes")
    tab.click("Download")
    expect time_left(tab).is_empty() and progress(tab) == 0.0
    expect becomes_true(5s, () => not time_left(tab).is_empty())
    expect time_left(tab)[0].starts_with("About ") and time_left(tab)[0].ends_with(" left.")
    tab.click("Cancel")
  }

  for button in ["Save…", "Still", "HD"] { tab.click(button) }
  always(() => time_left(tab).is_empty(), () => _ = download(tab))
}

const waiting = "Waiting for the search to end…"

// Starts a search of Lagoon at 40 cm, with a 4 s loop.
fn start_search() -> BrowserTab {
  tab = open_small()
  tab.type("Depth", "40")
  tab.click("Loop")
  tab.type("Length", "4")
  tab.click(search_button)
  tab
}

fn ask_for_still(tab: BrowserTab) {
  for button in ["Save…", "Still", "HD", "Download"] { tab.click(button) }
}

// Expects one still to arrive, and to be just like one that's saved afterward.
fn expect_still_of_page(tab: BrowserTab) {
  expect becomes_true(30s, () => tab.count(role(:dialog)) == 0)
  expect tab.downloads().size == 1 and tab.is_visible(search_button)
  for button in ["Save…", "Still", "HD"] { tab.click(button) }
  expect download(tab) == tab.downloads()[0]
}

test "a still that's asked for during a search waits, and is of the depth that's found" {
  set_time_limit(120s)
  tab = start_search()
  ask_for_still(tab)
  expect tab.texts(css("dialog [role=status]")) == [waiting] and tab.value("Depth") == "40"
  expect_still_of_page(tab)
  expect tab.value("Depth") == "110"
}

test "Cancel while Download waits saves nothing, and lets the search go on" {
  set_time_limit(120s)
  tab = start_search()
  ask_for_still(tab)
  expect tab.is_visible(waiting)
  tab.click("Cancel")
  wait_for_search(tab)

  // This is as long as a download may take.
  wait(30s)
  expect tab.value("Depth") == "110" and tab.downloads().is_empty()
  tab.click("Save…")
  expect not tab.is_visible(waiting) and tab.is_enabled("Still")
}

type Upset = depth_chosen | water_changed | link_opened

test "however a search ends without setting its answer, the still is of what the page then shows" {
  set_time_limit(5m)
  upset = Upset.all[each(0..Upset.all.size)]
  tab = start_search()
  tab.type("Frame", "100")
  if upset == :depth_chosen { tab.type("Depth", "250") }
  if upset == :water_changed { tab.type("Sun height", "45") }
  ask_for_still(tab)
  expect tab.is_visible(waiting)

  // This loop is too short for the frame that was showing, and has another shape.
  if upset == :link_opened {
    tab.visit(link_to(Scene { ..Preset.night.scene(), seconds: 2, shape: :laptop }))
  }

  expect_still_of_page(tab)
  expect tab.value("Depth") != "110"
}
