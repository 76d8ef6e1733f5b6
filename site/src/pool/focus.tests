import ./floor { Span }
import ./patch { Spot }
import ./rhythm { LoopSeconds, Tempo }
import ./scene { Ripple, Strength }
import ./samples { two_rhythm_lagoon }

fn sharpest_depth(strength: Strength) -> Int {
  swell = Ripple { x: 500, y: 500, kind: :swell, heading: 90, wavelength: 16, reach: 60, strength }
  scene = Scene { ripples: [swell], sun_height: 90 }
  sharpest(all_depths().map(depth => try_depth(scene, depth)))?.depth else 0
}

test "the sharpest depth is where most of a swell's crests have come into focus" {
  set_time_limit(120s)

  // The strongest crest has this focal length, and one that's halfway out has 1.8 times as much.
  strength: Strength = each(100, 60)
  focal_length = 8000 / strength
  expect focal_length <= sharpest_depth(strength) <= focal_length * 18 / 10
}

test "a lone ring is sharpest where it's a line, and not where it has spread into a ribbon" {
  set_time_limit(120s)
  scene = Scene { ripples: [Ripple { x: 500, y: 500, strength: 100 }], seconds: 6 }
  depth = sharpest(all_depths().map(each => try_depth(scene, each)))?.depth else 0

  // Its strongest crest comes into focus at about 80 cm.
  expect 80 <= depth <= 144
}

fn lone_ring(tempo: Tempo, seconds: LoopSeconds, depth: Depth) -> F64 {
  ring = Ripple { x: 500, y: 500, strength: 100, reach: 60, tempo }
  F64(try_depth(Scene { ripples: [ring], seconds }, depth).sharpness)
}

// A lone ripple goes through the same pictures at any rhythm, so they can't look any sharper.
test "a lone ripple's score doesn't depend on its rhythm or the loop's length" {
  set_time_limit(120s)
  (seconds, depth) = (each(2, 30), each(100, 220))
  expected = lone_ring(20, 12, depth)
  for cycles in 1..=rhythm.most_cycles(seconds) {
    expect (lone_ring(cycles * 60 / seconds, seconds, depth) / expected - 1.0).abs() < 0.05
  }
}

// At 175% these make 7 and 14 cycles, which seven moments would always catch in the same pose.
test "a score goes by the rhythms that the pace comes to" {
  expect try_depth(two_rhythm_lagoon(pace: 175), 115)
    == try_depth(two_rhythm_lagoon(slower: 35), 115)
  expect not are_alike(two_rhythm_lagoon(pace: 95), two_rhythm_lagoon())
}

// A line of light, and beside it a speck of this many suns.
fn with_speck(brightness: Int) -> Floor {
  var lit = Floor.dark(8, 8)
  for _ in 0..64 {
    lit.shine(Span { start: 0, end: 256 }, Span { start: 0, end: 2048 })
  }

  for _ in 0..brightness {
    lit.shine(Span { start: 1024, end: 1280 }, Span { start: 0, end: 256 })
  }

  lit
}

test "light that's brighter than white adds nothing to a score" (more: u8) {
  expect sharpness(with_speck(20 + Int(more))) == sharpness(with_speck(20))
}

test "ripples that are too faint to focus are sharpest in the deepest pool" {
  set_time_limit(120s)
  expect sharpest_depth(1) == 300
}

test "the grain of the wildest water isn't mistaken for sharp lines" {
  set_time_limit(120s)
  ripples = List.filled_by(8, at => Ripple {
    x: at * 130,
    y: at * 370 % 1000,
    wavelength: 60 - 7 * at,
    strength: 100,
    reach: 160,
  })

  scene = Scene { ripples, sun_height: 30 }
  expect try_depth(scene, each(100, 200, 300)).sharpness < try_depth(scene, 20).sharpness
}

test "a search still holds after a change of depth or tiles, and after no other" {
  (ripple, other) = (Ripple { x: 100, y: 200 }, Ripple { x: 600, y: 500, tempo: 33 })
  scene = Scene { ripples: [ripple, other] }
  expect are_alike(scene, Scene { ..scene, depth: 35, glaze: :rose, tile_size: :large })
  for changed in [
    Scene { ..scene, shape: :phone },
    Scene { ..scene, seconds: 7 },
    Scene { ..scene, sun_height: 40 },
    Scene { ..scene, sun_direction: 10 },
    Scene { ..scene, ripples: [Ripple { ..ripple, tempo: 50 }, other] },
  ] {
    expect not are_alike(scene, changed)
    expect try_depth(scene, 100) != try_depth(changed, 100)
  }
}

test "a search still holds after a patch is darkened, and after no other change to one" {
  patch = Spot.clock.patch
  scene = Scene { ripples: [Ripple { x: 400, y: 300 }], patches: [patch] }
  expect are_alike(scene, Scene { ..scene, patches: [Patch { ..patch, darkening: 70 }] })
  changes: List<List<Patch>> = [
    [],
    [patch, Spot.dock.patch],
    [Patch { ..patch, left: 21 }],
    [Patch { ..patch, top: 11 }],
    [Patch { ..patch, width: 61 }],
    [Patch { ..patch, height: 21 }],
    [Patch { ..patch, edge: 16 }],
  ]

  for patches in changes {
    expect not are_alike(scene, Scene { ..scene, patches })
    expect try_depth(scene, 100) != try_depth(Scene { ..scene, patches }, 100)
  }
}

test "patches that cover everything between them leave no lines, and the least gap leaves some" {
  (width, height) = each((60, 50), (59, 50), (60, 49))
  patches: List<Patch> = [
    Patch { left: 0, top: 0, width: 100, height: 50 },
    Patch { left: 0, top: 40, width: 40, height: 60 },
    Patch { left: 40, top: 50, width, height },
  ]

  scene = Scene { ripples: [Ripple { x: 400, y: 300 }], patches }
  expect has_lines(scene) == ((width, height) != (60, 50))
  expect caustics.light(scene, 0, 3).floor.rows.any(row => row.any(light => light != sunlight))
    == has_lines(scene)
}

test "a tie goes to the shallower pool" {
  expect sharpest(all_depths().map(depth => Trial { depth, sharpness: min(depth, 90) }))?.depth
    == 90
}

test "a line is as sharp whichever way it runs" {
  var upright = Floor.dark(4, 4), level = Floor.dark(4, 4)
  (thin, long) = (Span { start: 0, end: 256 }, Span { start: 0, end: 1024 })
  for _ in 0..16 {
    upright.shine(thin, long)
    level.shine(long, thin)
  }

  // Across the line the light goes 4, 0, 0, 0, so its edges come to 32 and its contrast to 12.4.
  expect (sharpness(each(upright, level)) - 32.0 / 12.4).abs() < 0.000001
}
