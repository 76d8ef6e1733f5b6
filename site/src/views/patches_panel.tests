import test_tabs { BrowserTab, css }
import ../hands { tab_to }
import ../helpers {
  expect_picture, figures, meter, open_patches, open_small, remembered, search_button, settle,
  wait_for_search,
}
import ../pool/samples { lagoon_with }
import ../pool/presets { Preset }

with test_tabs

test "each spot adds its own patch, and a fifth is refused with a reason" {
  reason = "A picture holds 4 patches. Remove one to add another."
  tab = open_patches([])
  for (button, expected) in [
    ("Add Icons", "0% 0% 15% 100% 15 cm 0%"),
    ("Add Clock", "20% 10% 60% 20% 15 cm 0%"),
    ("Add Dock", "0% 88% 100% 12% 15 cm 0%"),
    ("Add Clock", "20% 10% 60% 20% 15 cm 0%"),
  ] {
    expect not tab.is_visible(reason)
    tab.click(button)
    expect figures(tab) == expected
  }

  expect tab.is_visible(reason) and Spot.all.all(spot => tab.is_disabled("Add {spot.label}"))
  tab.click("Patch 2")
  tab.click("Remove")
  expect not tab.is_visible(reason)
  expect_picture(tab, lagoon_with([Spot.icons.patch, Spot.dock.patch, Spot.clock.patch]))
}

test "the sliders change the chosen patch alone, and each slide is one step to undo" {
  tab = open_patches([Spot.icons.patch, Spot.clock.patch])
  tab.click("Patch 2")
  slides = [
    ("Left", "33"), ("Top", "41"), ("Width", "27"), ("Height", "18"), ("Soft edge", "31"),
    ("Darkening", "64"),
  ]

  for (slider, amount) in slides { tab.type(slider, amount) }
  expect figures(tab) == "33% 41% 27% 18% 31 cm 64%"
  changed = Patch { left: 33, top: 41, width: 27, height: 18, edge: 31, darkening: 64 }
  expect_picture(tab, lagoon_with([Spot.icons.patch, changed]))
  for _ in 0..5 { tab.click("Undo") }
  expect figures(tab) == "33% 10% 60% 20% 15 cm 0%"
  expect tab.value("Left") == "33" and tab.value("Width") == "60"
}

test "each slider stops at the limits" {
  tab = open_patches([Spot.clock.patch])
  for (slider, most, least) in [
    ("Width", 80, 4), ("Height", 90, 4), ("Left", 96, 0), ("Top", 96, 0), ("Soft edge", 40, 5),
    ("Darkening", 100, 0),
  ] {
    tab.press_in(slider, "end")
    expect tab.value(slider) == "{most}"
    tab.press("home")
    expect tab.value(slider) == "{least}"
  }

  expect remembered(tab) == lagoon_with([Patch { left: 0, top: 0, width: 4, height: 4, edge: 5 }])
}

test "the sliders follow the chosen patch, though their ranges change with it" {
  corner = Patch { left: 96, top: 90, width: 4, height: 10 }
  tab = open_patches([Patch { left: 0, top: 0, width: 100, height: 100 }, corner])
  for (number, expected) in [(2, "96 90 4 10"), (1, "0 0 100 100")] {
    tab.click("Patch {number}")
    expect ["Left", "Top", "Width", "Height"].map(slider => tab.value(slider)).join(" ") == expected
  }
}

test "the search's answer outlasts darkening a patch, but not widening it" {
  set_time_limit(120s)
  tab = open_patches([Spot.icons.patch])
  tab.click(search_button)
  wait_for_search(tab)
  expect tab.count(css(".peak")) == 1
  answer = tab.texts(css(".peak"))
  tab.type("Darkening", "50")
  expect tab.texts(css(".peak")) == answer
  tab.type("Width", "16")
  expect tab.count(css(".peak")) == 0
  tab.click("Undo")
  expect figures(tab) == "0% 0% 15% 100% 15 cm 50%" and tab.texts(css(".peak")) == answer
}

test "a slide of the darkening is one step to undo, even if a search ends in the middle of it" {
  set_time_limit(120s)
  tab = open_patches([Spot.icons.patch], width: 1280)
  tab.click(search_button)
  tab.point_at("Darkening", 50.0, 10.0)
  tab.pointer_down()
  expect tab.value("Darkening") != "0" and tab.value("Depth") == "140"
  wait_for_search(tab)
  expect tab.value("Depth") != "140"
  depth = tab.value("Depth")
  tab.point_at("Darkening", 100.0, 10.0)
  tab.pointer_up()
  tab.click("Undo")
  expect tab.value("Darkening") == "0" and tab.value("Depth") == depth
  tab.click("Undo")
  expect tab.value("Depth") == "140"
}

test "a preset with fewer ripples leaves the patches' panel open" {
  tab = open_patches([Spot.icons.patch])
  for button in ["Ripples", "Ripple 4", "Patches", "Hammam"] { tab.click(button) }
  expect figures(tab) == "0% 0% 15% 100% 15 cm 0%"
}

const make_readable = "Make white text readable"

fn contrast(tab: BrowserTab) -> F64 {
  tab.texts(css(".readability strong"))[0].to_float() else panic("it's a number")
}

test "the button sets the least darkening that reads 4.5, once, as one step to undo" {
  tab = open_patches([Spot.icons.patch])
  expect contrast(tab) == 2.1
  tab.click(make_readable)
  least = tab.value("Darkening")
  expect contrast(tab) >= 4.5 and meter(tab)[1] == "1.00×"
  tab.press_in("Darkening", "left")
  expect contrast(tab) < 4.5
  for _ in 0..2 { tab.click("Undo") }
  expect contrast(tab) == 2.1 and tab.value("Darkening") == "0"
  tab.click("Redo")
  tab.type("Depth", "20")
  expect contrast(tab) < 4.5 and tab.value("Darkening") == least
  tab.click("Night swim")
  expect contrast(tab) > 10.0 and tab.value("Darkening") == least
  tab.click(make_readable)
  expect contrast(tab) >= 4.5 and tab.value("Darkening") == "0"
}

test "the contrast is the chosen patch's, and counts a darker one that lies over it" {
  tab = open_patches([
    Spot.icons.patch,
    Patch { left: 0, top: 0, width: 14, height: 100, edge: 40, darkening: 90 },
  ])
  under = contrast(tab)
  tab.click("Patch 2")
  expect 4.5 < under <= contrast(tab)
  tab.click("Remove")
  expect contrast(tab) == 2.1
}

fn expect_readable_clock(tab: BrowserTab, place: Str) {
  expect figures(tab).starts_with(place) and contrast(tab) >= 4.5
  expect remembered(tab)?.ripples == Preset.lagoon.scene().ripples
  expect not tab.overflows_horizontally(css("html"))
}

test "the keyboard alone can add a patch, move it, resize it, make it readable and remove it" {
  set_time_limit(120s)
  tab = open_small()
  for (target, keys) in [
    ("Ripples", "end"), ("Add Clock", "enter"), ("Left", "right"), ("Height", "right"),
    ("Move patch 1", "down shift+left"), (make_readable, "enter"),
  ] {
    tab_to(tab, target)
    for key in keys.words() { tab.press(key) }
  }

  expect_readable_clock(tab, "21% 11% 59% 21%")
  tab_to(tab, "Remove")
  tab.press("enter")
  expect remembered(tab) == Preset.lagoon.scene()
}

test "a finger alone can add a patch, move it, resize it, make it readable and remove it" {
  tab = open_small()
  for button in ["Patches", "Add Clock"] { tab.tap(button) }

  // The picture is 320 by 180.
  for (x, y) in [(100.0, 36.0), (288.0, 72.0)] {
    tab.finger_down(css(".pool"), x, y)
    tab.finger_move(css(".pool"), x + 32.0, y + 18.0)
    tab.finger_up()
  }

  // With no pause, a tap that lands where the last one did is ignored as a double press.
  settle()
  tab.tap(make_readable)
  expect_readable_clock(tab, "30% 20% 70% 30%")
  settle()
  tab.tap("Remove")
  expect remembered(tab) == Preset.lagoon.scene()
}
