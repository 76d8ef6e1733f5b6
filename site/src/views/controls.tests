import test_tabs { BrowserTab, css, wait }
import ../hands { along }
import ../helpers {
  expect_picture, link_to, open_phone, open_small, remembered, search_button, search_stopped,
  wait_for_search,
}
import ../pool/patch { Spot }
import ../pool/presets { Preset }
import ../pool/scene { Scene }

with test_tabs

fn touch(tab: BrowserTab, slider: Str, amount: Int, finger: Int = 1) {
  tab.finger_down(slider, along(tab, slider, amount), 12.0, finger: finger)
}

fn slide(tab: BrowserTab, slider: Str, amount: Int, finger: Int = 1) {
  tab.finger_move(slider, along(tab, slider, amount), 12.0, finger: finger)
}

fn page_top(tab: BrowserTab) -> F64 { tab.bounding_box(css("header")).y }

test "a scroll that starts on Depth leaves a link's pool and one's own alone, but a tap sets it" {
  tab = open_phone()
  tab.click("Hammam")
  address = link_to(Scene { ..Preset.lagoon.scene(), depth: 200 })
  tab.visit(address)
  tab.focus("Rippling")
  top = page_top(tab)
  touch(tab, "Depth", 50)
  tab.finger_move("Depth", along(tab, "Depth", 50), 132.0)
  tab.finger_up()
  expect page_top(tab) > top + 50.0
  expect tab.value("Depth") == "200" and tab.address() == address
  expect_picture(open_small(), Preset.hammam.scene())

  touch(tab, "Depth", 50)
  tab.finger_up()
  expect remembered(tab) == Scene { ..Preset.lagoon.scene(), depth: 50 }
  tab.click("Undo")
  expect tab.value("Depth") == "200"
  tab.click("Undo")
  expect_picture(tab, Preset.hammam.scene())
}

test "a canceled slide of the pace comes to nothing, and the same one counts if it's finished" {
  tab = open_phone()
  tab.click("Loop")
  tab.type("Pace", "50")
  tab.click("Undo")
  touch(tab, "Pace", 100)
  slide(tab, "Pace", 165)
  expect tab.value("Pace") == "165"
  tab.cancel_touch()
  expect tab.value("Pace") == "100" and tab.is_disabled("Undo")
  tab.click("Redo")
  expect tab.value("Pace") == "50"

  tab.click("Undo")
  touch(tab, "Pace", 100)
  slide(tab, "Pace", 165)
  tab.finger_up()
  expect tab.value("Pace") == "165"
  tab.reload()
  tab.click("Loop")
  expect tab.value("Pace") == "165"
}

// Chromium both scrolls and goes on moving the slider for a finger that goes at just 45°.
type Ending = scroll | slanting_scroll | cancel | slide_and_cancel

// Touches a slider away from its thumb, and never finishes a slide.
fn brush(tab: BrowserTab, slider: Str, ending: Ending) {
  tab.focus(slider)
  amount = tab.value(slider)
  is_low = along(tab, slider, amount.to_int() else panic("it's a number")) < 84.0
  (x, inward) = if is_low { (140.0, -1.0) } else { (28.0, 1.0) }
  tab.finger_down(slider, x, 12.0)
  expect tab.value(slider) != amount
  match ending {
    :scroll => tab.finger_move(slider, x, -84.0)
    :slanting_scroll => tab.finger_move(slider, x + 96.0 * inward, -84.0)
    :cancel => {}
    :slide_and_cancel => tab.finger_move(slider, x + 40.0 * inward, 12.0)
  }

  if ending is :scroll | :slanting_scroll { tab.finger_up() } else { tab.cancel_touch() }
}

// All that a touch could harm.
fn state(tab: BrowserTab) -> (List<Text>, Text, Scene?, Bool, Bool) {
  figures = tab.texts(css(".shown"))
  (figures, tab.address(), remembered(tab), tab.is_enabled("Undo"), tab.is_enabled("Redo"))
}

test "however a touch on any setting's slider is left unfinished, it changes nothing" {
  set_time_limit(5m)
  ending = Ending.all[each(0..Ending.all.size)]
  shared = Scene { ..Preset.lido.scene(), patches: [Spot.clock.patch] }
  tab = open_phone()
  tab.click("Hammam")
  tab.visit(link_to(shared))
  var touched = Set<Text>()
  for topic in ["Ripples", "Loop", "Tiles and shape", "Patches"] {
    tab.click(topic)
    for slider in tab.texts(css("aside .setting:has(> [type=range]) > :first-child")) {
      if touched.has(slider) { continue }
      touched.add(slider)
      before = (state(tab), tab.value(slider))
      brush(tab, slider, ending)
      expect (state(tab), tab.value(slider)) == before
    }
  }

  expect touched.size == 16
  tab.click("Undo")
  expect_picture(tab, Preset.hammam.scene())
}

type Meanwhile = touch_slider | slide_slider | drag_marker | press_key | open_link | undo

test "whatever else is done during a touch that's then canceled, that alone counts" {
  set_time_limit(5m)
  meanwhile = Meanwhile.all[each(0..Meanwhile.all.size)]
  tab = open_phone()
  tab.click("Lido")
  touch(tab, "Depth", 50)
  var expected = Preset.lido.scene()
  match meanwhile {
    :touch_slider => touch(tab, "Sun height", 40, finger: 2)
    :slide_slider => {
      touch(tab, "Sun height", 40, finger: 2)
      slide(tab, "Sun height", 60, finger: 2)
      tab.finger_up(finger: 2)
      expected.sun_height = 60
    }
    :drag_marker => {
      tab.finger_down("Move ripple 2", 15.0, 15.0, finger: 2)
      tab.finger_move("Move ripple 2", 47.0, 15.0, finger: 2)
      tab.finger_up(finger: 2)
      expected.ripples[1].x += 100
    }
    :press_key => {
      tab.press_in("Move ripple 1", "right")
      expected.ripples[0].x += 10
    }
    :open_link => tab.visit(link_to(Preset.night.scene()))
    :undo => tab.press("ctrl+z")
  }

  tab.cancel_touch()
  expect remembered(tab) == expected
  expect_picture(tab, if meanwhile == :open_link { Preset.night.scene() } else { expected })
  if meanwhile is not :touch_slider | :undo { tab.click("Undo") }
  expect_picture(tab, Preset.lido.scene())
}

test "a second finger that lands on a slider during a scroll changes nothing" {
  tab = open_phone()
  tab.focus("Rippling")
  before = state(tab)
  tab.finger_down(css("aside h2"), 150.0, 8.0)
  tab.finger_move(css("aside h2"), 150.0, 48.0)
  touch(tab, "Depth", 50, finger: 2)
  for finger in [2, 1] { tab.finger_up(finger: finger) }
  expect state(tab) == before
}

test "two fingers can finish two slides at once" {
  tab = open_phone()
  touch(tab, "Depth", 50)
  touch(tab, "Sun height", 40, finger: 2)
  slide(tab, "Depth", 200)
  slide(tab, "Sun height", 60, finger: 2)
  for finger in [1, 2] { tab.finger_up(finger: finger) }
  expect remembered(tab) == Scene { ..Preset.lagoon.scene(), depth: 200, sun_height: 60 }
}

test "a slider that's taken from under a finger leaves nothing behind" {
  tab = open_phone()
  tab.click("Loop")
  touch(tab, "Pace", 165)
  tab.press_in("Ripples", "enter")
  tab.finger_up()
  expect tab.is_disabled("Undo") and tab.count(css(".paced")) == 0
}

test "the keys still work a slider after a touch on it was left unfinished" {
  tab = open_phone()
  brush(tab, "Depth", Ending.all[each(0..Ending.all.size)])
  tab.press_in("Depth", "right")
  expect remembered(tab) == Scene { ..Preset.lagoon.scene(), depth: 145 }
}

test "a touch that comes to nothing doesn't stop a search or overrule it, but a tap does" {
  set_time_limit(5m)
  (slider, is_tap) = each(("Sun height", false), ("Depth", false), ("Sun height", true))
  tab = open_phone()
  tab.click(search_button)
  touch(tab, slider, 50)

  // The finger stays for as long as a search may take.
  wait(5s)
  if is_tap { tab.finger_up() } else { tab.cancel_touch() }
  wait_for_search(tab)
  expect tab.value("Depth") == if is_tap { "140" } else { "115" }
  expect tab.is_visible(search_stopped) == is_tap
}
