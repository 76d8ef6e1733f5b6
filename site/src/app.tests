import test_tabs { BoundingBox, BrowserTab, css, role, wait }
import ./helpers { link_to, open_paused, open_small, pool, settle }
import ./pool/scene { Ripple, Scene, Shape }

with test_tabs

test "the pool fills the screen without its markers, until a click or Escape" {
  tab = open_small()
  tab.click("Fill the screen")
  expect tab.bounding_box(pool()) == BoundingBox { x: 0.0, y: 0.0, width: 352.0, height: 800.0 }
  expect tab.count(css(".marker")) == 0
  if each(true, false) { tab.click("Back to the controls") } else { tab.press("escape") }
  expect tab.count(css(".marker")) == 4
}

test "the keys undo, redo and play, but not behind the dialog" {
  tab = open_small()
  tab.type("Depth", "50")
  tab.press("ctrl+z")
  expect tab.value("Depth") == "140"
  tab.press("ctrl+shift+z")
  tab.click("Save…")
  tab.press("ctrl+z")
  tab.press("escape")
  expect tab.value("Depth") == "50"
  tab.press("p")
  expect tab.is_visible("Pause")
}

test "every shape keeps its proportions and fits, on a phone and on a desk" {
  tab = open_paused(width: each(352, 1280))
  tab.click("Tiles and shape")
  for (shape, ratio) in [("21:9", 21.0 / 9.0), ("Phone", 0.45), ("16:10", 1.6)] {
    tab.click(shape)

    // On a phone the controls scroll under the pool, so this goes back to the top.
    tab.scroll_by(pool(), 0.0, -2000.0)
    water = tab.bounding_box(pool())
    expect (water.width / water.height - ratio).abs() < 0.01
    expect not water.overlaps(tab.bounding_box(css(".transport")))
    expect not tab.overflows_horizontally(css("html"))
  }
}

test "nothing that someone does at random breaks the page" {
  set_time_limit(10m)
  tab = open_small()
  tab.set_frame_rate(2)
  tab.run_random_steps(60)
}

test "a key that switches something does so once, however long it's held" {
  (key, sign) = each(("f", "Back to the controls"), ("p", "Pause"))
  tab = open_small()
  tab.key_down(key)
  for _ in 0..3 {
    tab.key_repeat(key)
    expect tab.is_visible(sign)
  }
}

test "markers at the pool's corners never make the page scroll sideways" {
  ripples = List.filled_by(8, at => Ripple {
    x: at % 2 * 1000,
    y: at / 4 * 1000,
    kind: :swell,
    heading: at * 45,
  })

  tab = open_paused(width: each(352, 890, 900))
  for shape in Shape.all {
    tab.visit(link_to(Scene { ripples, shape }))
    expect tab.count(css(".heading")) == 8 and not tab.overflows_horizontally(css("html"))
  }
}

const meter_explained = "The light on the floor, compared with calm water"

// Goes down the whole page by Tab, and gives each tooltip that appears.
fn tips_by_keyboard(tab: BrowserTab) -> List<Text> {
  tab.click(css("h1"))
  var tips = List<Text>()
  for _ in 0..tab.count(css("button:enabled, input, [tabindex='0']")) {
    tab.press("tab")
    settle()
    tips.append(tab.texts(role(:tooltip)))
  }

  tips
}

test "every tooltip can be had by keyboard, and by touch unless it only names its button" {
  set_time_limit(120s)
  tab = open_small()

  // This leaves both Undo and Redo enabled.
  for button in ["Lido", "Hammam", "Undo"] { tab.click(button) }
  tips = Set.of(tips_by_keyboard(tab))
  expect tips.size == tab.count(css("[data-tip]")) and tips.has(meter_explained)
  for tip in tips {
    words = tip.strip_suffix(" F") else tip
    if tab.count(role(:button, words)) == 1 { continue }
    expect tab.count(role(:group, words)) == 1
    tab.tap(css("[data-tip='{words}']"))
    wait(1m)
    expect tab.texts(role(:dialog)) == [words]
  }
}
