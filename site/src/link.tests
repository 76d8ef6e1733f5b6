import test_tabs { css }
import ./helpers { expect_picture, link_to, open_small }
import ./pool/presets { Preset }

with test_tabs

test "a link opens the same pool for a friend, and Undo brings back their own" {
  mine = open_small()
  mine.click("Hammam")
  mine.type("Depth", "75")
  mine.click("Copy a link")
  address = mine.copied() else ""
  (_, code) = address.cut('#')

  theirs = open_small(browser: "friend")
  theirs.type("Depth", "200")
  theirs.visit("/?from=mail#{code else ""}")
  expect_picture(theirs, Scene { ..Preset.hammam.scene(), depth: 75 })
  theirs.click("Undo")
  theirs.reload()
  expect_picture(theirs, Scene { ..Preset.lagoon.scene(), depth: 200 })
}

test "a link that's pasted into an open page is opened too" {
  tab = open_small()
  tab.visit(link_to(Preset.night.scene()))
  expect_picture(tab, Preset.night.scene())
}

test "someone who only looks at a link still has their own pool the next day" {
  mine = open_small()
  mine.type("Depth", "45")
  mine.click("Ripple 2")
  mine.close()
  open_small(address: link_to(Preset.night.scene())).close()
  expect_picture(open_small(), Scene { ..Preset.lagoon.scene(), depth: 45 })
}

test "a link's pool outlasts a reload, and is remembered once it's changed" {
  tab = open_small(address: link_to(Preset.night.scene()))
  tab.reload()
  expect_picture(tab, Preset.night.scene())
  tab.type("Depth", "45")
  tab.click("Ripple 2")
  tab.reload()
  expect_picture(tab, Scene { ..Preset.night.scene(), depth: 45 })
}

test "undoing a change to a link's pool puts one's own back in the browser's memory" {
  tab = open_small()
  tab.click("Hammam")
  tab.visit(link_to(Preset.night.scene()))
  tab.type("Depth", "45")
  tab.click("Undo")
  expect_picture(tab, Preset.night.scene())
  expect_picture(open_small(), Preset.hammam.scene())
}

test "a link that's cut short or out of range is refused" {
  nine_ripples = `{"ripples":[` + List.filled(9, `{"x":1,"y":1}`).join(",") + "]}"
  code = each("eyJyaXBwbGVzIjpb", codec.base64(`{"depth":99999}`), codec.base64(nine_ripples))
  tab = open_small(address: "/#pool={code}")
  expect tab.has_text(css(".toast"), "its pool couldn't be opened")
  expect_picture(tab, Preset.lagoon.scene())
}
