import test_tabs { BrowserTab, css }
import ./hands { Hand }
import ./helpers {
  glimpse, open_paused, open_small, pool, remembered, search_button, search_stopped,
  wait_for_search,
}
import ./pool/presets { Preset }

with test_tabs

// Where a marker's middle is, in hundredths of the picture.
fn spot(tab: BrowserTab, number: Int) -> (Int, Int) {
  (water, marker) = (tab.bounding_box(pool()), tab.bounding_box("Move ripple {number}"))
  x = (marker.x + marker.width / 2.0 - water.x) / water.width
  y = (marker.y + marker.height / 2.0 - water.y) / water.height
  ((x * 100.0).round().to_int_clamped(), (y * 100.0).round().to_int_clamped())
}

// `x` and `y` are in hundredths of the picture.
fn point(tab: BrowserTab, x: F64, y: F64, hand: Hand = :mouse) {
  water = tab.bounding_box(pool())
  hand.move_to(tab, pool(), water.width * x / 100.0, water.height * y / 100.0)
}

fn hold_marker(tab: BrowserTab, number: Int, hand: Hand = :mouse) {
  hand.press(tab, "Move ripple {number}", 15.0, 15.0)
}

fn start_drag(tab: BrowserTab, number: Int) {
  hold_marker(tab, number)
  point(tab, 40.0, 50.0)
}

test "a click on the water adds a ripple there, and a double click adds only one" {
  tab = open_paused()
  before = glimpse(tab)
  point(tab, 90.0, 60.0)
  tab.double_click(pool())
  expect tab.count(css(".marker")) == 5 and spot(tab, 5) == (90, 60)
  expect tab.texts(css(".marker.chosen")) == ["5"]
  expect glimpse(tab) != before
  tab.click("Undo")
  expect tab.texts(css(".marker.chosen")) == ["4"]
  expect glimpse(tab) == before
}

test "a ninth ripple is refused, with a reason" {
  tab = open_paused()
  for column in 1..=5 {
    point(tab, 10.0 * F64(column), 50.0)
    tab.pointer_down()
    tab.pointer_up()
  }

  expect tab.count(css(".marker")) == 8
  expect tab.is_visible("A pool holds 8 ripples. Remove one to add another.")
}

test "a drag stops at the edge, ends when it's let go, and is one step to undo" {
  tab = open_paused()
  start_drag(tab, 2)
  expect spot(tab, 2) == (40, 50)
  point(tab, 110.0, 30.0)
  tab.pointer_up()
  point(tab, 10.0, 10.0)
  expect spot(tab, 2) == (100, 30)
  tab.click("Undo")
  expect spot(tab, 2) == (78, 22) and tab.is_disabled("Undo")
  tab.click("Redo")
  expect spot(tab, 2) == (100, 30)
}

test "a click on a marker chooses it and changes nothing" {
  tab = open_paused()
  tab.click("Move ripple 3")
  expect tab.texts(css(".marker.chosen")) == ["3"] and tab.is_disabled("Undo")
}

test "a press on a marker that strays 3 pixels is a click, and one that strays 4 is a drag" {
  (pixels, is_drag) = each((3.0, false), (4.0, true))
  tab = open_paused()
  before = tab.bounding_box("Move ripple 2")
  hold_marker(tab, 2)
  tab.point_at("Move ripple 2", 15.0 + pixels, 15.0)
  tab.pointer_up()
  expect (tab.bounding_box("Move ripple 2") != before) == is_drag
  expect tab.is_enabled("Undo") == is_drag
}

test "a drag that's interrupted puts the ripple back" {
  tab = open_paused()
  start_drag(tab, 1)
  tab.press("escape")
  point(tab, 60.0, 50.0)
  tab.pointer_up()
  expect spot(tab, 1) == (19, 28)

  hold_marker(tab, 1, hand: :finger)
  tab.finger_move(pool(), 300.0, 200.0)
  expect spot(tab, 1) != (19, 28)
  tab.cancel_touch()
  expect spot(tab, 1) == (19, 28) and tab.is_disabled("Undo")
}

test "deleting a ripple in the middle of a drag leaves the others alone" {
  tab = open_paused()
  start_drag(tab, 1)
  tab.press("delete")
  point(tab, 60.0, 50.0)
  tab.pointer_up()
  expect tab.count(css(".marker")) == 3 and spot(tab, 1) == (78, 22)
}

test "the arrow keys move the marker that has the focus" {
  tab = open_paused()
  tab.press_in("Move ripple 2", "left")
  tab.press("down")
  tab.press("down")
  expect spot(tab, 2) == (77, 24) and spot(tab, 1) == (19, 28)
}

test "each repeat of a held arrow is a step of its own on a marker, and Shift makes no difference" {
  tab = open_paused()
  tab.focus("Move ripple 2")
  tab.key_down("left")
  for _ in 0..2 { tab.key_repeat("left") }
  tab.key_up("left")
  expect spot(tab, 2) == (75, 22)
  tab.press("ctrl+z")
  expect spot(tab, 2) == (76, 22)
  tab.press("shift+left")
  var expected = Preset.lagoon.scene()
  expected.ripples[1].x = 750
  expect remembered(tab) == expected
}

test "a held Backspace removes just one ripple" {
  tab = open_paused()
  tab.focus("Move ripple 2")
  tab.key_down("backspace")
  for _ in 0..3 { tab.key_repeat("backspace") }
  tab.key_up("backspace")
  var expected = Preset.lagoon.scene()
  _ = expected.ripples.remove(1)
  expect remembered(tab) == expected
}

test "the keys move and remove the ripple that a click has just added" {
  tab = open_paused()
  point(tab, 90.0, 60.0)
  tab.pointer_down()
  tab.pointer_up()
  tab.press("left")
  expect spot(tab, 5) == (89, 60)
  tab.press("delete")
  expect tab.count(css(".marker")) == 4
}

type Pick = click_water | tap_water | click_marker | drag_marker

test "however a ripple is picked on the water, the keys go to it" {
  tab = open_paused()
  tab.click("Move ripple 1")
  match Pick.all[each(0..Pick.all.size)] {
    :click_water => tab.click(pool())
    :tap_water => tab.tap(pool())
    :click_marker => tab.click("Move ripple 3")
    :drag_marker => {
      start_drag(tab, 2)
      tab.pointer_up()
    }
  }

  picked = tab.texts(css(".marker.chosen"))[0].to_int() else panic("a marker shows its number")
  (x, y) = spot(tab, picked)
  tab.press("down")
  expect picked != 1 and spot(tab, picked) == (x, y + 1) and spot(tab, 1) == (19, 28)
}

test "adding a ripple on a phone leaves the page scrolled to its settings" {
  tab = open_small()

  // The pool moves up a little as the page scrolls, and this spot stays on it.
  point(tab, 90.0, 10.0)
  tab.focus("Rippling")
  expect tab.bounding_box(css("header")).y < -100.0
  settings = tab.bounding_box(css("aside"))
  tab.pointer_down()
  tab.pointer_up()
  expect tab.is_focused("Move ripple 5") and tab.bounding_box(css("aside")).y == settings.y
}

test "a ripple that's held while a search ends still follows the pointer" {
  set_time_limit(120s)
  tab = open_paused()
  before = tab.bounding_box("Move ripple 1")
  tab.click(search_button)
  hold_marker(tab, 1)
  expect tab.value("Depth") == "140"
  wait_for_search(tab)
  expect tab.value("Depth") == "115"
  tab.point_at("Move ripple 1", 115.0, 15.0)
  tab.pointer_up()

  // A ripple's places are a thousandth of the picture apart.
  moved = tab.bounding_box("Move ripple 1").x - before.x
  expect (moved - 100.0).abs() <= tab.bounding_box(pool()).width / 2000.0
  expect tab.value("Depth") == "115"
  tab.click("Undo")
  expect tab.bounding_box("Move ripple 1") == before and tab.value("Depth") == "115"
  tab.click("Undo")
  expect tab.value("Depth") == "140" and tab.is_disabled("Undo")
}

test "a search's answer neither ends a drag nor revives one, and outlasts it" {
  set_time_limit(5m)
  tab = open_paused()
  tab.click(search_button)
  wait_for_search(tab)

  // From here on the answer is known, so a search ends as soon as it's begun.
  for hand in Hand.all {
    for depth in ["115", "200"] {
      for (escapes_before, escapes_after) in [(false, false), (true, false), (false, true)] {
        tab.type("Depth", depth)
        hold_marker(tab, 1, hand: hand)
        if escapes_before { tab.press_in("Move ripple 1", "escape") }
        tab.press_in(search_button, "enter")
        point(tab, 40.0, 50.0, hand: hand)
        expect spot(tab, 1) == if escapes_before { (19, 28) } else { (40, 50) }
        if escapes_after { tab.press_in("Move ripple 1", "escape") }
        hand.let_go(tab)
        expect tab.value("Depth") == "115"
        if not escapes_before and not escapes_after { tab.click("Undo") }
        expect spot(tab, 1) == (19, 28) and tab.value("Depth") == "115"
      }
    }
  }
}

test "dragging a ripple before a search ends stops the search" {
  tab = open_paused()
  tab.click(search_button)
  start_drag(tab, 1)
  wait_for_search(tab)
  expect tab.is_visible(search_stopped)
  point(tab, 60.0, 50.0)
  tab.pointer_up()
  expect spot(tab, 1) == (60, 50) and tab.value("Depth") == "140"
}
