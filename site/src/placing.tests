import test_tabs { BrowserTab, css }
import ./hands { Hand }
import ./helpers {
  figures, glimpse, open_patches, open_paused, pool, remembered, search_button, wait_for_search,
}
import ./pool/samples { lagoon_with }

with test_tabs

// The picture, with whatever lies on it.
fn stage() -> Text { css(".pool") }

fn part(handle: Handle) -> Text {
  css(if handle == :body { ".outline.chosen button" } else { ".handle.{handle.name}" })
}

// Presses the middle of the target, and pulls it by some percent of the picture.
fn pull(tab: BrowserTab, hand: Hand, target: Str, right: Int, down: Int) {
  (water, box) = (tab.bounding_box(pool()), tab.bounding_box(target))
  (x, y) = (box.x + box.width / 2.0 - water.x, box.y + box.height / 2.0 - water.y)
  (to_x, to_y) = (x + F64(right) * water.width / 100.0, y + F64(down) * water.height / 100.0)
  hand.press(tab, stage(), x, y)
  hand.move_to(tab, stage(), (x + to_x) / 2.0, (y + to_y) / 2.0)
  hand.move_to(tab, stage(), to_x, to_y)
}

fn drag_by(tab: BrowserTab, hand: Hand, target: Str, right: Int, down: Int) {
  pull(tab, hand, target, right, down)
  hand.let_go(tab)
}

// The chosen patch's figures, as its outline is drawn. They have to be those in the panel too.
fn outlined(tab: BrowserTab) -> Text {
  (water, box) = (tab.bounding_box(pool()), tab.bounding_box(css(".outline.chosen")))
  drawn = [
    percent(box.x - water.x, water.width), percent(box.y - water.y, water.height),
    percent(box.width, water.width), percent(box.height, water.height),
  ]

  expect figures(tab).starts_with(drawn.map(each => "{each}% ").join(""))
  drawn.map(each => "{each}").join(" ")
}

test "each handle pulls its own sides, as one step to undo" {
  set_time_limit(120s)
  hand = each(Hand.mouse, Hand.finger)
  tab = open_patches([Spot.clock.patch], width: if hand == :mouse { 1280 } else { 352 })
  for (handle, expected) in [
    (Handle.body, "27 15 60 20"), (:north, "20 15 60 15"), (:south, "20 10 60 25"),
    (:west, "27 10 53 20"), (:east, "20 10 67 20"), (:northwest, "27 15 53 15"),
    (:northeast, "20 15 67 15"), (:southwest, "27 10 53 25"), (:southeast, "20 10 67 25"),
  ] {
    drag_by(tab, hand, part(handle), 7, 5)
    expect outlined(tab) == expected
    tab.press("ctrl+z")
    expect outlined(tab) == "20 10 60 20"
  }
}

test "a drag stops at the limits, and the smallest patch can still be moved and resized" {
  tab = open_patches([Spot.dock.patch])
  drag_by(tab, :finger, part(:body), 0, 30)
  expect outlined(tab) == "0 88 100 12"
  drag_by(tab, :finger, part(:northeast), -99, 40)
  expect outlined(tab) == "0 96 4 4"
  drag_by(tab, :finger, part(:body), 99, -20)
  expect outlined(tab) == "96 76 4 4" and not tab.overflows_horizontally(css("html"))
  drag_by(tab, :finger, part(:northwest), -95, -90)
  expect outlined(tab) == "1 0 99 80"

  // The first drag changed nothing, so the step before these three is the opening of the link.
  for _ in 0..4 { tab.press("ctrl+z") }
  expect tab.count(css(".outline")) == 0
}

test "pressing an outline chooses its patch, and dragging it leaves the others alone" {
  tab = open_patches([Spot.icons.patch, Spot.clock.patch], width: 1280)
  drag_by(tab, :mouse, "Move patch 2", -5, 40)
  expect remembered(tab)
    == lagoon_with([Spot.icons.patch, Patch { ..Spot.clock.patch, left: 15, top: 50 }])
  tab.click("Move patch 1")
  expect outlined(tab) == "0 0 15 100"
}

test "a drag that's interrupted puts the patch back, and one that removes it moves no other" {
  tab = open_patches([Spot.clock.patch, Spot.dock.patch])
  pull(tab, :finger, part(:body), 10, 10)
  expect outlined(tab) == "30 20 60 20"
  tab.cancel_touch()
  expect outlined(tab) == "20 10 60 20"
  for (key, expected) in [("escape", "20 10 60 20"), ("delete", "0 88 100 12")] {
    pull(tab, :mouse, part(:east), 10, 0)
    tab.press(key)
    tab.point_at(stage(), 30.0, 30.0)
    tab.pointer_up()
    expect outlined(tab) == expected
  }
}

test "a patch that's held while a search ends can still be dragged" {
  set_time_limit(120s)
  tab = open_patches([Spot.clock.patch], width: 1280)
  tab.click(search_button)
  pull(tab, :mouse, part(:body), 0, 0)
  expect tab.value("Depth") == "140"
  wait_for_search(tab)
  expect tab.value("Depth") != "140"
  water = tab.bounding_box(pool())
  tab.point_at(stage(), water.width * 0.6, water.height * 0.2)
  tab.pointer_up()
  expect outlined(tab) == "30 10 60 20"
  tab.click("Undo")
  expect outlined(tab) == "20 10 60 20" and tab.value("Depth") != "140"
}

test "the arrow keys move a patch, with Shift they resize it, and a held key is one step" {
  tab = open_patches([Spot.icons.patch, Spot.clock.patch])
  tab.focus("Move patch 2")
  for key in ["left", "down", "down", "shift+right", "shift+up", "shift+up"] { tab.press(key) }
  expect outlined(tab) == "19 12 61 18"
  tab.key_down("up")
  for _ in 0..15 { tab.key_repeat("up") }
  tab.key_up("up")
  expect remembered(tab)?.patches[1].top == 0
  for expected in ["19 12 61 18", "19 12 61 19"] {
    tab.press("ctrl+z")
    expect outlined(tab) == expected
  }

  tab.press("delete")
  expect remembered(tab) == lagoon_with([Spot.icons.patch])
}

test "a held Backspace removes just one patch" {
  tab = open_paused()
  for button in ["Patches", "Add Icons", "Add Clock", "Add Dock"] { tab.click(button) }
  tab.focus("Move patch 1")
  tab.key_down("backspace")
  for _ in 0..3 { tab.key_repeat("backspace") }
  tab.key_up("backspace")
  expect remembered(tab) == lagoon_with([Spot.clock.patch, Spot.dock.patch])
}

test "outlines show only among the patches, where a press on the water adds no ripple" {
  tab = open_patches([Spot.icons.patch, Spot.dock.patch], width: 1280)
  before = glimpse(tab)
  tab.click(pool())
  expect tab.count(css(".outline")) == 2 and tab.count(css(".marker")) == 0
  tab.click("Fill the screen")
  expect tab.count(css(".outline")) == 0
  tab.press("escape")
  tab.click("Ripples")
  expect tab.count(css(".outline")) == 0 and tab.count(css(".marker")) == 4
  expect glimpse(tab) == before
}

test "a ripple can be added inside a patch" {
  tab = open_patches([Patch { left: 40, top: 40, width: 20, height: 20 }])
  tab.click("Ripples")
  tab.click(pool())
  expect remembered(tab)?.ripples[4].x == 500
}
