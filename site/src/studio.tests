import test_tabs { css }
import ./hands { along }
import ./helpers {
  expect_picture, lagoon_with, link_to, open_loop, open_paused, open_small, remembered, test_pool,
}
import ./moves { Move }
import ./pool/patch { Patch }
import ./pool/presets { Preset }
import ./pool/scene { Ripple }

with test_tabs

test "a preset replaces the pool but keeps its shape, and can be undone" {
  tab = open_small()
  for button in ["Tiles and shape", "16:10", "Raindrops"] { tab.click(button) }
  expect tab.texts(css(".gallery [aria-pressed=true]")) == ["Raindrops"]
  expect_picture(tab, Scene { ..Preset.raindrops.scene(), shape: :laptop })
  tab.click("Undo")
  expect tab.texts(css(".gallery [aria-pressed=true]")) == ["Lagoon"]
}

test "a patch outlasts a preset, a change of shape, a reload and a link" {
  patch = Patch { left: 0, top: 0, width: 15, height: 100, edge: 22, darkening: 35 }
  expected = Scene { ..Preset.hammam.scene(), shape: :phone, patches: [patch] }
  tab = open_small(address: link_to(lagoon_with([patch])))
  for button in ["Hammam", "Tiles and shape", "Phone"] { tab.click(button) }
  expect tab.texts(css(".gallery [aria-pressed=true]")) == ["Hammam"]
  tab.reload()
  tab.click("Copy a link")
  expect remembered(tab) == expected and (tab.copied() else "").ends_with(link_to(expected))
}

test "a remembered pool that says nothing of patches opens with none" {
  tab = open_small()
  tab.store(:local, "scene", `{"ripples":[{"x":300,"y":400}],"depth":45,"glaze":"rose"}`)
  tab.reload()
  expect_picture(tab, Scene { ripples: [Ripple { x: 300, y: 400 }], depth: 45, glaze: :rose })
}

test "the pace outlasts a reload and a link, but a preset puts it back until Undo" {
  tab = open_loop(test_pool())
  tab.type("Pace", "150")
  tab.click("Copy a link")
  (_, code) = (tab.copied() else "").cut('#')
  tab.reload()
  for each_tab in [open_small(address: "/#{code else ""}", browser: "friend"), tab] {
    each_tab.click("Loop")
    expect each_tab.value("Pace") == "150"
    each_tab.type("Frame", "20")
    expect_picture(each_tab, test_pool(), frame: 30)
  }

  tab.click("Hammam")
  expect tab.value("Pace") == "100" and remembered(tab) == Preset.hammam.scene()
  tab.click("Undo")
  expect tab.value("Pace") == "150" and remembered(tab) == test_pool(pace: 150)
}

test "a preset at another pace no longer counts as chosen, and choosing it again resets the pace" {
  tab = open_loop(Scene { ..Preset.lagoon.scene(), pace: 50 })
  expect tab.count(css(".gallery [aria-pressed=true]")) == 0
  tab.click("Lagoon")
  expect tab.value("Pace") == "100" and tab.texts(css(".gallery [aria-pressed=true]")) == ["Lagoon"]
}

test "the pool is still there after a reload" {
  tab = open_small()
  tab.click("Shallows")
  tab.type("Depth", "45")
  tab.reload()
  expect_picture(tab, Scene { ..Preset.shallows.scene(), depth: 45 })
}

test "a second tab that's only looked at doesn't replace the saved pool" {
  (first, second) = (open_small(), open_small())
  first.type("Depth", "45")
  second.click("Ripple 2")
  second.reload()
  expect second.value("Depth") == "45"
}

const ways_to_look: List<Move> = [
  :open_link(Preset.night.scene()), :open_link(Preset.hammam.scene()), :open_broken_link,
  :undo, :redo, :reload, :click("Ripple 2"), :scrub, :open_and_cancel_save,
]

test "no amount of looking replaces the remembered pool" {
  set_time_limit(5m)
  tab = open_small()
  tab.type("Depth", "45")
  tab.click("Ripple 2")
  tab.reload()

  // Each kind of move comes straight after each other kind.
  for move in ways_to_look.flat_map(first => ways_to_look.flat_map(second => [first, second])) {
    move.make(tab)
    expect remembered(tab) == Scene { ..Preset.lagoon.scene(), depth: 45 }
  }
}

test "a saved pool that can't be read gives way to the first preset" {
  tab = open_small()
  tab.store(:local, "scene", `{"seconds":0}`)
  tab.reload()
  expect_picture(tab, Preset.lagoon.scene())
}

test "each thumbnail shows its own pool" {
  tab = open_small()
  lagoon = tab.color_at(css(".gallery button:nth-child(1) canvas"), 9.0, 9.0)
  shallows = tab.color_at(css(".gallery button:nth-child(4) canvas"), 9.0, 9.0)
  expect lagoon.b > lagoon.r and shallows.r > shallows.b
}

test "the opening advice shows until something is done, and only a reload brings it back" {
  advice = "Click the water to add a ripple, or drag a number to move one."
  tab = open_paused()
  expect tab.is_visible(advice)
  tab.click("Patches")
  expect not tab.is_visible(advice)
  tab.click("Ripples")
  expect tab.is_visible(advice)
  tab.type("Depth", "100")
  expect not tab.is_visible(advice)
  tab.click("Undo")
  expect tab.value("Depth") == "140" and not tab.is_visible(advice)
  tab.reload()
  expect tab.is_visible(advice)
}

test "Undo in the middle of a mouse's slide takes it back, and Redo brings it back" {
  tab = open_paused()
  tab.point_at("Depth", along(tab, "Depth", 140), 10.0)
  tab.pointer_down()
  tab.point_at("Depth", along(tab, "Depth", 200), 10.0)
  expect tab.value("Depth") == "200" and remembered(tab) is none
  tab.press("ctrl+z")
  tab.pointer_up()
  expect tab.value("Depth") == "140" and tab.texts(css(".shown"))[2] == "140 cm"
  tab.click("Redo")
  expect tab.value("Depth") == "200"
}
