import test_tabs { css }
import ../helpers { expect_picture, meter, open_paused, open_small }
import ../pool/presets { Preset }
import ../pool/scene { Ripple, Scene }

with test_tabs

test "the sun's and the water's sliders change the picture as they say" {
  tab = open_small()
  tab.type("Sun height", "45")
  tab.type("Sun bearing", "100")
  tab.type("Depth", "65")
  expect tab.texts(css(".shown"))[..3] == ["45°", "100°", "65 cm"]
  expect_picture(tab, Scene {
    ..Preset.lagoon.scene(),
    sun_height: 45,
    sun_direction: 100,
    depth: 65,
  })
}

test "a ripple's settings change that ripple alone" {
  tab = open_small()
  tab.click("Ripple 2")
  tab.click("Swell")
  for (slider, amount) in [
    ("Strength", "85"), ("Wavelength", "33"), ("Reach", "71"), ("Heading", "200"), ("Rhythm", "44"),
  ] {
    tab.type(slider, amount)
  }

  expect tab.texts(css(".shown"))[3..] == ["85%", "33 cm", "71 cm", "200°", "44/min"]
  expect tab.texts(css(".nudge")) == ["Cycles in the 12 s loop: 8.8 asked for, 9 used."]
  expect (tab.attribute(css(".marker.chosen .heading"), "style") else "").contains(" 200deg")
  var scene = Preset.lagoon.scene()
  scene.ripples[1] = Ripple {
    x: 780,
    y: 220,
    kind: :swell,
    strength: 85,
    wavelength: 33,
    reach: 71,
    heading: 200,
    tempo: 44,
  }

  tab.type("Frame", "50")
  expect_picture(tab, scene, frame: 50)
}

test "with every ripple switched off, the floor is lit evenly" {
  tab = open_small()
  for number in 1..=4 {
    expect meter(tab)[0] != "1.00×" and meter(tab)[1] == "1.00×"
    tab.click("Ripple {number}")
    tab.click("Rippling")
  }

  expect meter(tab) == ["1.00×", "1.00×", "1.0×"]
  expect tab.has_text(css(".notice"), "Calm water lights the floor evenly.")
  expect_picture(tab, Scene { ..Preset.lagoon.scene(), ripples: [] })
}

test "the pool can be emptied and filled again" {
  tab = open_small()
  for _ in 0..4 { tab.click("Remove") }
  expect tab.is_visible("There are no ripples. Add one, or click the water.")
  for _ in 0..8 { tab.click("Add a ripple") }
  expect tab.count(css(".marker")) == 8 and tab.is_disabled("Add a ripple")
}

test "the loop's panel shows each rippling wave's count, and draws it ending where it began" {
  tab = open_paused()
  tab.click("Ripple 3")
  tab.click("Rippling")
  tab.click("Loop")
  tab.type("Length", "10")
  expect tab.texts(css(".trace")) == ["Ripple 1 2.83 → 3", "Ripple 2 3.5 → 3", "Ripple 4 4.33 → 4"]
  points = tab.attribute(css(".trace:last-child .given"), "points") else ""
  expect points.starts_with("0,-24.0 ") and points.ends_with(" 360,-24.0")
  expect points.contains(" 45,24.0 ") and points.contains(" 90,-24.0 ")
  expect (tab.attribute(css(".trace:nth-child(2) .asked"), "points") else "").ends_with(" 360,24.0")
}

test "shortening the loop keeps the frame inside it" {
  tab = open_small()
  tab.type("Frame", "345")
  tab.click("Loop")
  tab.type("Length", "5")
  expect tab.texts(css(".clock")) == ["1.5 / 5 s"] and tab.value("Frame") == "45"
  expect_picture(tab, Scene { ..Preset.lagoon.scene(), seconds: 5 }, frame: 45)
}

test "the tiles and the shape can be changed" {
  tab = open_small()
  for button in ["Tiles and shape", "Rose glaze", "Mosaic", "16:10"] { tab.click(button) }
  expect tab.texts(css("aside [aria-pressed=true]")) == ["Rose", "Mosaic", "16:10"]
  expect_picture(tab, Scene {
    ..Preset.lagoon.scene(),
    glaze: :rose,
    tile_size: :mosaic,
    shape: :laptop,
  })
}

test "each slide is one step to undo" {
  tab = open_small()
  tab.type("Depth", "50")
  tab.type("Strength", "9")
  tab.click("Undo")
  expect (tab.value("Depth"), tab.value("Strength")) == ("50", "50")
  tab.click("Undo")
  expect tab.value("Depth") == "140" and tab.is_disabled("Undo")
}

test "each slider runs from one end of its setting's range to the other" {
  tab = open_small()
  tab.click("Swell")
  for (slider, least, most) in [
    ("Sun height", 30, 90), ("Sun bearing", 0, 359), ("Depth", 20, 300), ("Strength", 1, 100),
    ("Wavelength", 8, 60), ("Reach", 20, 160), ("Heading", 0, 359), ("Rhythm", 1, 90),
    ("Length", 2, 30), ("Pace", 25, 200), ("Frame", 0, 899),
  ] {
    if slider == "Length" { tab.click("Loop") }
    tab.press_in(slider, "home")
    expect tab.value(slider) == "{least}"
    tab.press("end")
    expect tab.value(slider) == "{most}"
  }
}

test "a click on a marker opens that ripple's settings from the Loop tab, and changes nothing" {
  tab = open_paused()
  for target in ["Loop", "Move ripple 3"] { tab.click(target) }
  expect tab.texts(css("[role=tab][aria-selected=true]")) == ["Ripples"]
  expect tab.texts(css(".pick[aria-pressed=true]")) == ["3"] and tab.value("Wavelength") == "24"
  expect tab.is_disabled("Undo")
}
