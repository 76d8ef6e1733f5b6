import test_tabs { BrowserTab, css }
import ../hands { tab_to }
import ../helpers { expect_picture, link_to, open_loop, open_small, remembered }
import ../pool/samples { two_rhythm_lagoon }
import ../pool/scene { Ripple, Scene }

with test_tabs

// The chosen ripple's Rhythm slider, and what's said under it.
fn rhythm_shown(tab: BrowserTab) -> Text {
  ([tab.value("Rhythm")] + tab.texts(css(".paced, .nudge"))).join(" | ")
}

test "the pace slows the picture, while each Rhythm keeps its figure and says what it comes to" {
  tab = open_loop(two_rhythm_lagoon())
  expect tab.texts(css("[role=tabpanel] .shown")) == ["12 s", "100%"]
  tab.type("Pace", "50")
  expect tab.texts(css("[role=tabpanel] .shown")) == ["12 s", "50%"]
  tab.type("Frame", "60")
  expect tab.texts(css(".clock")) == ["2.0 / 12 s"]
  expect_picture(tab, two_rhythm_lagoon(), frame: 30)

  tab.click("Ripples")
  for at, (given, paced, cycles) in [(20, 10, 2), (40, 20, 4), (20, 10, 2), (40, 20, 4)] {
    tab.click("Ripple {at + 1}")
    expect rhythm_shown(tab)
      == "{given} | At 50% pace, that comes to {paced}/min. | "
        + "Cycles in the 12 s loop: {cycles} asked for, {cycles} used."
  }
}

test "a rhythm comes to its exact figure, even one that's too slow or too fast to be used" {
  (tempo, pace, comes_to, cycles) = each(
    (17, 35, "5.95", "1.19 asked for, 1"),
    (1, 25, "0.25", "0.05 asked for, 1"),
    (90, 200, "180", "36 asked for, 18"),
  )

  tab = open_small(address: link_to(Scene { ripples: [Ripple { x: 0, y: 0, tempo }], pace }))
  expect rhythm_shown(tab)
    == "{tempo} | At {pace}% pace, that comes to {comes_to}/min. | "
      + "Cycles in the 12 s loop: {cycles} used."
}

// The Loop tab's four rows, and the points of their drawings.
fn rows(tab: BrowserTab) -> List<Text> {
  var found = tab.texts(css(".trace"))
  for row in 1..=4 {
    for line in ["asked", "given"] {
      points = tab.attribute(css(".trace:nth-child({row}) .{line}"), "points")
      found.push(points else panic("each line has points"))
    }
  }

  found
}

test "the Loop tab's rows are those of a pool whose rhythms were multiplied by hand" {
  (pace, slower, cycles) = each((150, 30, 6), (25, 5, 1), (200, 40, 8))
  tab = open_loop(two_rhythm_lagoon())
  tab.type("Pace", "{pace}")
  expect rows(tab) == rows(open_loop(two_rhythm_lagoon(slower: slower)))
  expect rows(tab)[..2] == ["Ripple 1 {cycles} → {cycles}", "Ripple 2 {2 * cycles} → {2 * cycles}"]
}

test "a ripple that's added later follows the pace, and keeps its rhythm when the pace goes back" {
  tab = open_loop(two_rhythm_lagoon())
  tab.type("Pace", "50")
  for button in ["Ripples", "Add a ripple"] { tab.click(button) }
  tab.type("Rhythm", "20")
  expect tab.texts(css(".paced")) == ["At 50% pace, that comes to 10/min."]
  tab.click("Loop")
  added = remembered(tab)?.ripples.get(4) else panic("there are five")
  untouched = Scene {
    ..two_rhythm_lagoon(),
    ripples: two_rhythm_lagoon().ripples + [Ripple { ..added, tempo: 20 }],
  }

  tab.type("Frame", "60")
  expect_picture(tab, untouched, frame: 30)

  for pace in ["200", "100"] { tab.type("Pace", pace) }
  tab.click("Ripples")
  expect remembered(tab) == untouched
  expect rhythm_shown(tab) == "20 | Cycles in the 12 s loop: 4 asked for, 4 used."
  expect_picture(tab, untouched, frame: 60)
}

test "a ripple that's switched on later follows the pace" {
  var scene = two_rhythm_lagoon(pace: 50)
  scene.ripples[0].is_on = false
  tab = open_small(address: link_to(scene))
  tab.click("Rippling")
  tab.type("Frame", "60")
  expect_picture(tab, two_rhythm_lagoon(), frame: 30)
}

test "going through every pace and back loses nothing, from the slowest rhythm to the fastest" {
  set_time_limit(120s)
  ripples =
    [1, 2, 17, 45, 46, 61, 89, 90].map(tempo => Ripple { x: 10 * tempo, y: 0, reach: 20, tempo })
  tab = open_loop(Scene { ripples })
  tab.press_in("Pace", "home")
  for pace in 25..=200 by 5 {
    expect remembered(tab) == Scene { ripples, pace }
    tab.press("right")
  }

  for _ in 0..20 { tab.press("left") }
  expect remembered(tab) == Scene { ripples }
}

test "on a phone a finger alone slides the pace to either end, as one step each" {
  tab = open_small()
  tab.tap("Loop")
  width = tab.bounding_box("Pace").width
  for (from, to, pace) in [(0.43, 0.0, "25"), (0.04, 1.0, "200")] {
    tab.finger_down("Pace", width * from, 10.0)
    tab.finger_move("Pace", width * to, 10.0)
    tab.finger_up()
    expect tab.value("Pace") == pace and not tab.overflows_horizontally(css("html"))
  }

  tab.tap("Ripples")
  expect tab.is_visible(css(".paced")) and not tab.overflows_horizontally(css("html"))
  for button in ["Loop", "Undo"] { tab.tap(button) }
  expect tab.value("Pace") == "25"
  tab.tap("Undo")
  expect tab.value("Pace") == "100" and tab.is_disabled("Undo")
}

test "the keyboard alone slides the pace to either end" {
  tab = open_small()
  tab_to(tab, "Ripples")
  tab.press("right")
  tab_to(tab, "Pace")
  for (key, pace) in [("home", "25"), ("right", "30"), ("end", "200")] {
    tab.press(key)
    expect tab.value("Pace") == pace and not tab.overflows_horizontally(css("html"))
  }
}
