import test_tabs { BrowserTab, becomes_true, css, wait }
import ./hands { drag_pace }
import ./helpers {
  expect_picture, link_to, open_loop, open_small, remembered, search_button, search_stopped,
  wait_for_search,
}
import ./pool/samples { lagoon_with, two_rhythm_lagoon }
import ./moves { Move }
import ./pool/focus
import ./pool/patch { Patch }
import ./pool/presets { Preset }

with test_tabs

test "the search sets the sharpest depth, and its chart lasts while it's true" {
  set_time_limit(120s)
  tab = open_small()
  tab.type("Depth", "30")
  tab.click(search_button)
  wait_for_search(tab)
  expect tab.value("Depth") == "115" and tab.texts(css(".peak")) == ["115 cm"]
  expect tab.count(css(".sharpness rect")) == 57
  expect tab.attribute(css("rect.best"), "x") == "113"
  expect tab.attribute(css("rect.best"), "height") == "100"
  scene = Preset.lagoon.scene()
  peak = focus.try_depth(scene, 115).sharpness
  expect focus.try_depth(scene, 110).sharpness < peak
    and focus.try_depth(scene, 120).sharpness < peak
  percent = 100 * focus.try_depth(scene, 300).sharpness / peak
  expect tab.attribute(css(".sharpness rect:last-child"), "height") == "{percent}"

  tab.click("Undo")
  expect tab.value("Depth") == "30" and tab.count(css(".sharpness rect")) == 57
  tab.type("Sun height", "40")
  expect_no_answer_until_undo(tab)
  tab.click("Loop")
  tab.type("Length", "7")
  expect_no_answer_until_undo(tab)
  for step in ["Tiles and shape", "16:10"] { tab.click(step) }
  expect_no_answer_until_undo(tab)
}

fn expect_no_answer_until_undo(tab: BrowserTab) {
  expect tab.count(css(".sharpness rect")) == 0 and tab.count(css(".peak")) == 0
  tab.click("Undo")
  expect tab.texts(css(".peak")) == ["115 cm"]
}

test "a search stops if the ripples change under it" {
  tab = open_small()
  tab.type("Depth", "30")
  tab.click(search_button)
  tab.type("Strength", "90")
  wait_for_search(tab)
  expect tab.value("Depth") == "30" and tab.is_visible(search_stopped)
}

test "a drag of the pace hides the answer, and one Undo brings both back" {
  set_time_limit(120s)
  tab = open_loop(two_rhythm_lagoon())
  tab.click(search_button)
  wait_for_search(tab)
  (answer, depth) = (tab.texts(css(".peak")), tab.value("Depth"))
  expect answer == ["{depth} cm"]
  drag_pace(tab, [90, 70, 50])
  expect tab.count(css(".sharpness rect")) == 0 and tab.count(css(".peak")) == 0
  tab.click("Undo")
  expect (tab.value("Pace"), tab.value("Depth")) == ("100", depth)
  expect tab.texts(css(".peak")) == answer

  drag_pace(tab, [25, 200, 100])
  expect tab.texts(css(".peak")) == answer and not tab.is_disabled("Redo")
}

test "a search stops if the pace changes under it" {
  tab = open_loop(two_rhythm_lagoon())
  tab.click(search_button)
  tab.type("Pace", "95")
  wait_for_search(tab)
  expect tab.value("Depth") == "140" and tab.is_visible(search_stopped)
}

test "a search that was stopped partway gives no answer, even for the pool that it began on" {
  set_time_limit(120s)
  tab = open_small()
  tab.click(search_button)
  expect becomes_true(5s, () => tab.count(css(".sharpness rect")) > 0)
  for step in ["Tiles and shape", "Phone"] { tab.click(step) }
  wait_for_search(tab)
  tab.click("Undo")
  expect 0 < tab.count(css(".sharpness rect")) < 57 and tab.count(css(".peak")) == 0
  tab.click(search_button)
  wait_for_search(tab)
  expect tab.value("Depth") == "115" and tab.count(css(".sharpness rect")) == 57
}

test "a depth that's chosen during a search is kept" {
  set_time_limit(120s)
  tab = open_small()
  tab.click(search_button)
  tab.type("Depth", "250")
  wait_for_search(tab)
  expect tab.value("Depth") == "250"
  tab.click(search_button)
  expect tab.value("Depth") == "115"
}

test "calm water has no lines to sharpen" {
  tab = open_small()
  for _ in 0..4 { tab.click("Remove") }
  expect tab.is_disabled(search_button)
}

test "a pool that's covered by a patch has no lines to sharpen" {
  width = each(99, 100)
  tab = open_small(address: link_to(lagoon_with([Patch { left: 0, top: 0, width, height: 100 }])))
  expect tab.is_disabled(search_button) == (width == 100)
}

test "playing, searching and editing all at once end in the right picture" {
  set_time_limit(120s)
  tab = open_small()
  for step in ["Play", search_button, "Tiles and shape", "Jade glaze"] { tab.click(step) }
  wait_for_search(tab)
  tab.type("Frame", "20")
  expect_picture(tab, Scene { ..Preset.lagoon.scene(), depth: 115, glaze: :jade }, frame: 20)
}

test "a search of one's own pool stops when a link with the same water is opened" {
  set_time_limit(120s)
  tab = open_small()
  for step in ["Hammam", "Copy a link", "Tiles and shape", "Rose glaze", "Large", search_button] {
    tab.click(step)
  }

  address = "/#{(tab.copied() else "").cut('#').1 else ""}"
  tab.visit(address)
  wait_for_search(tab)
  expect tab.is_visible(search_stopped)
  wait(10s)
  expect_picture(tab, Preset.hammam.scene())
  expect tab.address() == address
  expect_picture(open_small(), Scene { ..Preset.hammam.scene(), glaze: :rose, tile_size: :large })
}

// Every pool that these lead to has Hammam's water, so the water can't tell them apart.
const link = Move.open_link(Preset.hammam.scene())
const other_link = Move.open_link(Scene { ..Preset.hammam.scene(), glaze: :sand })
const glaze = Move.click("Slate glaze")

// Starts from one's own Hammam in Rose.
fn search_between(before: [Move], during: [Move]) -> BrowserTab {
  tab = open_small()
  for step in ["Hammam", "Tiles and shape", "Rose glaze"] { tab.click(step) }
  for move in before { move.make(tab, uses_toolbar: true) }
  tab.click(search_button)
  for move in during { move.make(tab, uses_toolbar: true) }
  expect tab.is_visible("Trying every depth…")
  tab
}

const ways_to_another_pool: List<(List<Move>, List<Move>)> = [
  ([], [link]),
  ([], [link, :undo]),
  ([:undo], [link]),
  ([link], [other_link]),
  ([link], [:undo]),
  ([link], [:undo, :redo]),
  ([link, :undo], [:redo]),
  ([link, glaze], [:undo]),
  ([link, glaze], [link]),
  ([link, other_link], [:undo]),
  ([link], [:back]),
  ([link, :back], [:forward]),
  ([link, :back], [:undo]),
]

test "however a link is opened or left during a search, the search stops and changes nothing" {
  set_time_limit(10m)
  (before, during) = ways_to_another_pool[each(0..ways_to_another_pool.size)]
  tab = search_between(before, during)
  (address, own) = (tab.address(), remembered(tab))
  wait_for_search(tab)
  expect tab.is_visible(search_stopped)
  expect (tab.value("Depth"), tab.address(), remembered(tab)) == ("140", address, own)
}

test "a search that's asked of a link's pool outlasts changes to it, and makes it one's own" {
  set_time_limit(120s)
  tab = search_between([link], [glaze, :undo, :open_broken_link])
  wait_for_search(tab)
  expect not tab.is_visible(search_stopped)
  expect remembered(tab) == Scene { ..Preset.hammam.scene(), depth: 115 }
  tab.click("Undo")
  expect remembered(tab) == Scene { ..Preset.hammam.scene(), glaze: :rose }
}
