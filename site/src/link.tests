import test_tabs { css }
import ./helpers { expect_picture, link_to, open_loop, open_small }
import ./pool/samples { two_rhythm_lagoon }
import ./pool/patch { Spot }
import ./pool/presets { Preset }
import ./pool/scene { Ripple }

with test_tabs

test "a link opens the same pool for a friend, and Undo brings back their own" {
  mine = open_small()
  mine.click("Hammam")
  mine.type("Depth", "75")
  mine.click("Copy a link")
  address = mine.copied() else ""
  (_, code) = address.cut('#')

  theirs = open_small(browser: "friend")
  theirs.type("Depth", "200")
  theirs.visit("/?from=mail#{code else ""}")
  expect_picture(theirs, Scene { ..Preset.hammam.scene(), depth: 75 })
  theirs.click("Undo")
  theirs.reload()
  expect_picture(theirs, Scene { ..Preset.lagoon.scene(), depth: 200 })
}

test "a link that's pasted into an open page is opened too" {
  tab = open_small()
  tab.visit(link_to(Preset.night.scene()))
  expect_picture(tab, Preset.night.scene())
}

test "a broken link leaves another link's pool showing" {
  tab = open_small(address: link_to(Preset.night.scene()))
  tab.visit("/#pool=eyJy")
  expect tab.has_text(css(".toast"), "its pool couldn't be opened")
  expect_picture(tab, Preset.night.scene())
}

test "a link that's cut short or out of range is refused" {
  nine_ripples = `{"ripples":[` + List.filled(9, `{"x":1,"y":1}`).join(",") + "]}"
  code = each("eyJyaXBwbGVzIjpb", codec.base64(`{"depth":99999}`), codec.base64(nine_ripples))
  tab = open_small(address: "/#pool={code}")
  expect tab.has_text(css(".toast"), "its pool couldn't be opened")
  expect_picture(tab, Preset.lagoon.scene())
}

test "a link that says nothing of patches opens with none, even over a pool that has some" {
  tab = open_small(address: link_to(Scene { patches: [Spot.clock.patch] }))
  tab.visit("/#pool={codec.base64(`{"ripples":[{"x":300,"y":400}],"depth":45}`)}")
  expect_picture(tab, Scene { ripples: [Ripple { x: 300, y: 400 }], depth: 45 })
}

test "a link is refused if a patch breaks a limit" {
  broken: List<Text> = [
    List.filled(5, `{"left":0,"top":0,"width":15,"height":100}`).join(","),
    `{"left":90,"top":0,"width":20,"height":100}`,
    `{"left":0,"top":89,"width":100,"height":12}`,
    `{"left":-1,"top":0,"width":20,"height":20}`,
    `{"left":0,"top":0,"width":3,"height":20}`,
    `{"left":0,"top":0,"width":20,"height":3}`,
    `{"left":0.5,"top":0,"width":20,"height":20}`,
    `{"left":0,"top":0,"width":20,"height":20,"edge":4}`,
    `{"left":0,"top":0,"width":20,"height":20,"edge":41}`,
    `{"left":0,"top":0,"width":20,"height":20,"darkening":-1}`,
    `{"left":0,"top":0,"width":20,"height":20,"darkening":101}`,
  ]

  pools = broken.map(patches => `{"patches":[` + patches + "]}")
  for pool in pools { expect read_scene(codec.base64(pool)) is none }
  tab = open_small()
  tab.visit("/#pool={codec.base64(pools[each(0, 1)])}")
  expect tab.has_text(css(".toast"), "its pool couldn't be opened")
  expect_picture(tab, Preset.lagoon.scene())
}

test "patches that are just within the limits are let in" {
  patch = `{"left":96,"top":96,"width":4,"height":4,"edge":40,"darkening":100}`
  scene = read_scene(codec.base64(`{"patches":[` + List.filled(4, patch).join(",") + "]}"))
  expect scene?.patches.size == 4
}

test "a link that says nothing of the pace opens at 100%" {
  older = `{"ripples":[{"x":300,"y":400,"tempo":15}],"depth":45,"seconds":10,"patches":[]}`
  tab = open_loop(two_rhythm_lagoon())
  tab.type("Pace", "50")
  tab.click("Ripples")
  tab.visit("/#pool={codec.base64(older)}")
  tab.click("Loop")
  expect tab.value("Pace") == "100"
  tab.type("Frame", "40")
  ripple = Ripple { x: 300, y: 400, tempo: 15 }
  expect_picture(tab, Scene { ripples: [ripple], depth: 45, seconds: 10 }, frame: 40)
}

test "a link is refused if its pace is out of range or off its steps" {
  pool = `{"pace":` + each("20", "205", "52", "50.5") + "}"
  tab = open_small()
  tab.visit("/#pool={codec.base64(pool)}")
  expect tab.has_text(css(".toast"), "its pool couldn't be opened")
  expect_picture(tab, Preset.lagoon.scene())
}

test "just the slider's 36 paces are let in" {
  var paces = List<Int>()
  for pace in -300..=300 {
    if read_scene(codec.base64("\{\"pace\":{pace}\}")) is some(scene) { paces.push(scene.pace) }
  }

  expect paces == List.filled_by(36, step => 25 + 5 * step)
}
