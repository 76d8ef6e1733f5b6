import json
import test_tabs { BrowserTab, css }
import ./hands { drag_pace }
import ./helpers { expect_picture, link_to, open_loop, open_paused, open_small, remembered }
import ./pool/samples { lagoon_with, two_rhythm_lagoon }
import ./moves { Move }
import ./pool/patch { Patch }
import ./pool/presets { Preset }
import ./pool/scene { Ripple, Scene }

with test_tabs

test "the pool is still there after a reload" {
  tab = open_small()
  tab.click("Shallows")
  tab.type("Depth", "45")
  tab.reload()
  expect_picture(tab, Scene { ..Preset.shallows.scene(), depth: 45 })
}

test "a patch outlasts a preset, a change of shape, a reload and a link" {
  patch = Patch { left: 0, top: 0, width: 15, height: 100, edge: 22, darkening: 35 }
  expected = Scene { ..Preset.hammam.scene(), shape: :phone, patches: [patch] }
  tab = open_small(address: link_to(lagoon_with([patch])))
  for button in ["Hammam", "Tiles and shape", "Phone"] { tab.click(button) }
  expect tab.texts(css(".gallery [aria-pressed=true]")) == ["Hammam"]
  tab.reload()
  tab.click("Copy a link")
  expect remembered(tab) == expected and (tab.copied() else "").ends_with(link_to(expected))
}

test "the pace outlasts a reload and a link, but a preset puts it back until Undo" {
  tab = open_loop(two_rhythm_lagoon())
  tab.type("Pace", "150")
  tab.click("Copy a link")
  (_, code) = (tab.copied() else "").cut('#')
  tab.reload()
  for each_tab in [open_small(address: "/#{code else ""}", browser: "friend"), tab] {
    each_tab.click("Loop")
    expect each_tab.value("Pace") == "150"
    each_tab.type("Frame", "20")
    expect_picture(each_tab, two_rhythm_lagoon(), frame: 30)
  }

  tab.click("Hammam")
  expect tab.value("Pace") == "100" and remembered(tab) == Preset.hammam.scene()
  tab.click("Undo")
  expect tab.value("Pace") == "150" and remembered(tab) == two_rhythm_lagoon(pace: 150)
}

test "a remembered pool that says nothing of patches opens with none" {
  tab = open_small()
  tab.store(:local, "scene", `{"ripples":[{"x":300,"y":400}],"depth":45,"glaze":"rose"}`)
  tab.reload()
  expect_picture(tab, Scene { ripples: [Ripple { x: 300, y: 400 }], depth: 45, glaze: :rose })
}

test "a remembered pool that says nothing of the pace opens at 100%" {
  tab = open_loop(two_rhythm_lagoon())
  tab.type("Pace", "50")
  tab.click("Ripples")
  tab.store(
    :local,
    "scene",
    `{"ripples":[{"x":300,"y":400,"tempo":15}],"depth":45,"seconds":10,"patches":[]}`,
  )
  tab.reload()
  tab.click("Loop")
  expect tab.value("Pace") == "100"
  tab.type("Frame", "40")
  ripple = Ripple { x: 300, y: 400, tempo: 15 }
  expect_picture(tab, Scene { ripples: [ripple], depth: 45, seconds: 10 }, frame: 40)
}

const pools_past_a_limit: List<Text> = [
  `{"seconds":0}`,
  `{"patches":[` + List.filled(5, `{"left":0,"top":0,"width":15,"height":100}`).join(",") + "]}",
  `{"patches":[{"left":90,"top":0,"width":20,"height":100}]}`,
  `{"pace":20}`,
  `{"pace":205}`,
  `{"pace":52}`,
  `{"pace":50.5}`,
]

test "a remembered pool that breaks a limit gives way to the first preset" {
  tab = open_small()
  tab.store(:local, "scene", pools_past_a_limit[each(0..pools_past_a_limit.size)])
  tab.reload()
  expect_picture(tab, Preset.lagoon.scene())
}

test "a second tab that's only looked at doesn't replace the saved pool" {
  (first, second) = (open_small(), open_small())
  first.type("Depth", "45")
  second.click("Ripple 2")
  second.reload()
  expect second.value("Depth") == "45"
}

const ways_to_look: List<Move> = [
  :open_link(Preset.night.scene()), :open_link(Preset.hammam.scene()), :open_broken_link,
  :undo, :redo, :reload, :click("Ripple 2"), :scrub, :open_and_cancel_save,
]

test "no amount of looking replaces the remembered pool" {
  set_time_limit(5m)
  tab = open_small()
  tab.type("Depth", "45")
  tab.click("Ripple 2")
  tab.reload()

  // Each kind of move comes straight after each other kind.
  for move in ways_to_look.flat_map(first => ways_to_look.flat_map(second => [first, second])) {
    move.make(tab)
    expect remembered(tab) == Scene { ..Preset.lagoon.scene(), depth: 45 }
  }
}

test "someone who only looks at a link still has their own pool the next day" {
  mine = open_small()
  mine.type("Depth", "45")
  mine.click("Ripple 2")
  mine.close()
  open_small(address: link_to(Preset.night.scene())).close()
  expect_picture(open_small(), Scene { ..Preset.lagoon.scene(), depth: 45 })
}

test "a link's pool outlasts a reload, and is remembered once it's changed" {
  tab = open_small(address: link_to(Preset.night.scene()))
  tab.reload()
  expect_picture(tab, Preset.night.scene())
  tab.type("Depth", "45")
  tab.click("Ripple 2")
  tab.reload()
  expect_picture(tab, Scene { ..Preset.night.scene(), depth: 45 })
}

test "a link's pool still outlasts a reload after its pace is dragged away and back" {
  tab = open_loop(Preset.night.scene())
  drag_pace(tab, [50, 100])
  expect remembered(tab) is none
  tab.reload()
  expect_picture(tab, Preset.night.scene())
}

test "undoing a change to a link's pool puts one's own back in the browser's memory" {
  tab = open_small()
  tab.click("Hammam")
  tab.visit(link_to(Preset.night.scene()))
  tab.type("Depth", "45")
  tab.click("Undo")
  expect_picture(tab, Preset.night.scene())
  expect_picture(open_small(), Preset.hammam.scene())
}

test "Back leaves a link's pool and Forward returns to it, unless it has been changed" {
  tab = open_small()
  tab.click("Hammam")
  tab.visit(link_to(Preset.lagoon.scene()))
  tab.back()
  expect_picture(tab, Preset.hammam.scene())
  tab.forward()
  expect_picture(tab, Preset.lagoon.scene())
  tab.back()
  expect_picture(tab, Preset.hammam.scene())
  tab.type("Depth", "100")
  tab.press("enter")
  tab.reload()
  expect_picture(tab, Scene { ..Preset.hammam.scene(), depth: 100 })

  tab.visit(link_to(Preset.lagoon.scene()))
  tab.type("Depth", "200")
  tab.press("enter")
  tab.back()
  expect tab.value("Depth") == "200"
  tab.reload()
  expect_picture(tab, Scene { ..Preset.lagoon.scene(), depth: 200 })
}

test "Back shows one's own pool after a reload of the link, or where it couldn't be saved" {
  is_full = each(false, true)
  tab = open_small()
  tab.click("Lido")
  tab.set_storage_full(is_full)
  tab.click("Hammam")
  tab.visit(link_to(Preset.night.scene()))
  if not is_full { tab.reload() }
  for button in ["Shallows", "Undo"] { tab.click(button) }
  tab.back()
  expect_picture(tab, Preset.hammam.scene())
}

fn set_depth(tab: BrowserTab, depth: Int) {
  tab.type("Depth", "{depth}")
  tab.press("enter")
}

// Chooses Hammam in one tab, and opens Lagoon's link in another.
fn open_both() -> (BrowserTab, BrowserTab) {
  own = open_small()
  own.click("Hammam")
  (own, open_small(address: link_to(Preset.lagoon.scene())))
}

fn choose_night_swim(tab: BrowserTab) {
  tab.click("Night swim")
  set_depth(tab, 65)
}

fn expect_after_reload(tab: BrowserTab, scene: Scene) {
  tab.reload()
  expect_picture(tab, scene)
}

test "Undo in a link's tab puts back the pool that its change replaced, and Redo replaces it again" {
  (own, linked) = open_both()
  choose_night_swim(own)
  set_depth(linked, 200)
  linked.click("Undo")
  expect_after_reload(own, Scene { ..Preset.night.scene(), depth: 65 })
  linked.click("Redo")
  expect_after_reload(own, Scene { ..Preset.lagoon.scene(), depth: 200 })
}

test "Undo in a link's tab leaves a pool that another tab has remembered since" {
  (own, linked) = open_both()
  set_depth(linked, 200)
  choose_night_swim(own)
  linked.click("Undo")
  expect_picture(linked, Preset.lagoon.scene())
  expect_after_reload(own, Scene { ..Preset.night.scene(), depth: 65 })
}

test "Undo leaves another tab's pool even if both tabs chose the same one" {
  (own, linked) = open_both()
  for tab in [linked, own] { tab.click("Night swim") }
  linked.click("Undo")
  expect_after_reload(own, Preset.night.scene())
}

test "of two pools that a link's changes replaced, Undo puts back the later" {
  (own, linked) = open_both()
  set_depth(linked, 200)
  choose_night_swim(own)
  set_depth(linked, 250)
  for _ in 0..2 { linked.click("Undo") }
  expect_after_reload(own, Scene { ..Preset.night.scene(), depth: 65 })
}

test "Undo leaves a pool that was remembered while the link's tab was asleep" {
  (_, linked) = open_both()
  set_depth(linked, 200)
  linked.hide()
  linked.store(:local, "scene", json.encode(Preset.night.scene()), is_heard: false)
  linked.show()
  linked.click("Undo")
  expect remembered(linked) == Preset.night.scene()
}

test "undoing through two changed links puts back what each replaced, even an unsigned pool" {
  (hammam, lagoon, night) = (Preset.hammam.scene(), Preset.lagoon.scene(), Preset.night.scene())
  tab = open_paused()
  tab.store(:local, "scene", json.encode(hammam))
  tab.reload()
  for (link, depth) in [(lagoon, 200), (night, 65)] {
    tab.visit(link_to(link))
    set_depth(tab, depth)
  }

  deep_lagoon = Scene { ..lagoon, depth: 200 }
  for (shown, kept) in [
    (night, deep_lagoon),
    (deep_lagoon, deep_lagoon),
    (lagoon, hammam),
    (hammam, hammam),
  ] {
    for button in ["Undo", "Copy a link"] { tab.click(button) }
    expect (tab.copied() else "").ends_with(link_to(shown)) and remembered(tab) == kept
    expect tab.value("Depth") == "{shown.depth}"
  }
}
