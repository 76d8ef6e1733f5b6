import ./patch { Patch, Spot }
import ./patch_model { is_inside }
import ./presets { Preset }
import ./scene { Kind, Ripple, Shape }
import ./samples { two_rhythm_lagoon }

test "a picture has its shape's size, and calm water meters as even" (shape: Shape) {
  picture = render(Scene { shape }, 0, 1)
  expect (picture.width, picture.height) == (shape.width, shape.height)
  expect picture.pixels.size == 4 * shape.width * shape.height
  expect picture.meter == Meter { darkest: 1.0, average: 1.0, brightest: 1.0 }
}

test "the frame after the last is the first, byte for byte" (scene: Scene) {
  expect render(scene, u16(30 * scene.seconds), 1) == render(scene, 0, 1)
}

fn difference(scene: Scene, frame: Int, other: Int) -> Int {
  (first, second) = (render(scene, u16(frame), 1).pixels, render(scene, u16(other), 1).pixels)
  var total = 0
  for at, byte in first { total += (Int(byte) - Int(second[at])).abs() }
  total
}

test "the picture changes no more at the seam than in the middle of the loop" {
  scene = Preset.all[each(0..Preset.all.size)].scene()
  (seam, middle) = (difference(scene, 30 * scene.seconds - 1, 0), difference(scene, 70, 71))
  expect middle * 3 < seam * 4 and seam * 3 < middle * 4
}

test "the picture is bright just where the light gathers" {
  scene = Preset.lagoon.scene()
  picture = render(scene, 40, 2)
  levels = caustics.light(scene, 40, 2).floor.rows.flat_map(row => row.map(light => suns(light)))
  expect picture.meter.darkest == levels.min() and picture.meter.brightest == levels.max()
  expect picture.meter.darkest < 0.3 and picture.meter.brightest > 6.0
  for at, level in levels {
    if level > 6.0 { expect picture.pixels[at * 4 + 1] > 225 }

    // The palest thing here is the grout, which comes to 152 in that much light.
    if level < 0.3 { expect picture.pixels[at * 4 + 1] <= 152 }
  }
}

// Expects the pixels that have the same tile color under them to be the same, and opaque.
fn expect_even_light(scene: Scene, frame: u16, zoom: Zoom) {
  (picture, tiling) = (render(scene, frame, zoom), Tiling(scene, zoom))
  var shown = Map<(Int, u64), u8>()
  darkness = List.filled_by(picture.height, y => footprint.darkness(scene, zoom, y))
  for at in 0..picture.width * picture.height {
    (x, y) = (at % picture.width, at / picture.width)
    tile = darkened(tiling.color_at(x * steps_per_pixel, y * steps_per_pixel), darkness[y][x])
    for channel, level in [tile.red, tile.green, tile.blue] {
      byte = picture.pixels[at * 4 + channel]
      first = shown.get_or_insert((channel, level.bits()), byte)
      expect byte == first
    }

    expect picture.pixels[at * 4 + 3] == 255
  }
}

test "under calm water, every pixel's color depends on its tile alone" {
  expect_even_light(Scene { sun_height: 35, depth: 200 }, 9, 2)
}

test "any pool looks evenly lit once its ripples are switched off" (scene: Scene, frame: u16) {
  ripples = scene.ripples.map(ripple => Ripple { ..ripple, is_on: false })
  expect_even_light(Scene { ..scene, ripples }, frame, 1)
}

test "a line is blue on the side toward a low sun, and red on the other" {
  swell = Ripple {
    x: 500,
    y: 500,
    kind: :swell,
    heading: 90,
    wavelength: 16,
    reach: 40,
    strength: 15,
  }

  scene = Scene { ripples: [swell], sun_height: 30, sun_direction: 270, depth: 120, glaze: :slate }
  row = render(scene, 0, 4).pixels[(170 * 640 + 320) * 4..(170 * 640 + 356) * 4]
  expect brightest_at(row, 2) < brightest_at(row, 1) < brightest_at(row, 0)

  turned = Scene { ..scene, ripples: [Ripple { ..swell, heading: 180 }], sun_direction: 0 }
  pixels = render(turned, 0, 4).pixels
  column = List.filled_by(36 * 4, at => pixels[((180 + at / 4) * 640 + 310) * 4 + at % 4])
  expect brightest_at(column, 2) < brightest_at(column, 1) < brightest_at(column, 0)
}

fn brightest_at(pixels: [u8], channel: Int) -> Int {
  levels = List.filled_by(pixels.size / 4, at => pixels[at * 4 + channel])
  levels.find_where(level => level == levels.max()) else panic("there are pixels")
}

fn corner_color(scene: Scene) -> List<Int> {
  render(scene, 0, 1).pixels[..3].map(byte => Int(byte))
}

test "deep water takes the red first and the blue last, and a low sun is warmer" {
  (shallow, deep) = (corner_color(Scene { depth: 20 }), corner_color(Scene { depth: 300 }))
  expect shallow[0] - deep[0] > shallow[1] - deep[1] > shallow[2] - deep[2] > 0
  (noon, evening) = (corner_color(Scene { sun_height: 90 }), corner_color(Scene { sun_height: 30 }))
  expect evening[0] > noon[0] and evening[2] < noon[2]
}

test "the tiles sway an eighth as far as the light is bent" {
  var lighting = caustics.light(Scene {}, 0, 1)
  still = paint(Scene {}, lighting, 1)
  lighting.mesh.across.knots.fill(8 * field.units_per_centimeter)
  lighting.mesh.down.knots.fill(16 * field.units_per_centimeter)
  swayed = paint(Scene {}, lighting, 1)
  for y in 0..10 {
    expect swayed[y * 160 * 4..][..400] == still[((y + 2) * 160 + 1) * 4..][..400]
  }
}

// Eight ripples in one place make the steepest water, which turns some faces away from a low sun.
test "the steepest water can be drawn" {
  set_time_limit(120s)
  (kind, wavelength, reach) = (each(Kind.rings, Kind.swell), each(8, 60), each(20, 160))
  ripples = List.filled(8, Ripple { x: 1000, y: 0, kind, wavelength, reach, strength: 100 })
  meter = render(Scene { ripples, depth: 300, sun_height: 30 }, 0, each(1, 8)).meter
  expect meter.darkest < meter.average < meter.brightest
}

fn with_ripples_off(scene: Scene) -> Scene {
  Scene { ..scene, ripples: scene.ripples.map(ripple => Ripple { ..ripple, is_on: false }) }
}

fn expect_still_patches(scene: Scene, frame: u16, zoom: Zoom) {
  (picture, calm) = (render(scene, frame, zoom), render(with_ripples_off(scene), 0, zoom))
  for at in 0..picture.width * picture.height {
    (x, y) = (at % picture.width, at / picture.width)
    if scene.patches.any(patch => is_inside(patch, scene.shape, zoom, x, y)) {
      expect picture.pixels[at * 4..][..4] == calm.pixels[at * 4..][..4]
    }
  }
}

test "inside a patch, every pixel is as it is with all ripples off" (scene: Scene, frame: u16) {
  set_time_limit(120s)
  expect_still_patches(scene, frame, 1)
}

// Fringes are at their widest in deep water under a low sun.
fn wildest(shape: Shape, patches: [Patch]) -> Scene {
  ripples = List.filled_by(8, at => Ripple {
    x: (500 + 370 * at) % 1000,
    y: (200 + 130 * at) % 1000,
    wavelength: 8,
    strength: 100,
    reach: 160,
  })

  Scene { ripples, depth: 300, sun_height: 30, shape, patches }
}

test "no stray line or fringe gets into a patch in the wildest water" {
  set_time_limit(120s)
  expect_still_patches(wildest(:phone, [Patch { ..Spot.clock.patch, edge: 5 }]), 77, 4)
}

// The mean difference in one color, in levels, over some columns of two pictures.
fn distance(one: Picture, other: Picture, channel: Int, from: Int, to: Int) -> F64 {
  var total = 0
  for y in 0..one.height {
    for at in y * one.width + from..y * one.width + to {
      total += (Int(one.pixels[at * 4 + channel]) - Int(other.pixels[at * 4 + channel])).abs()
    }
  }

  F64(total) / F64((to - from) * one.height)
}

test "past a patch's soft edge the picture is as it was, right up to the opposite edge" {
  set_time_limit(120s)
  bare = each(Preset.lagoon.scene(), Scene { ..wildest(:wide, []), sun_direction: 90 })
  plain = render(bare, 150, 4)
  patched = render(Scene { ..bare, patches: [Spot.icons.patch] }, 150, 4)
  for channel in 0..3 {
    for first in [156, 620, 639] { expect distance(plain, patched, channel, first, 640) < 1.0 }
  }
}

test "neither sway nor fringes start with a jump at a patch's border" {
  set_time_limit(120s)
  scene = Scene { ..wildest(:wide, [Patch { ..Spot.icons.patch, edge: 5 }]), sun_direction: 90 }
  (picture, calm) = (render(scene, 9, 6), render(with_ripples_off(scene), 0, 6))
  for channel in 0..3 {
    expect distance(picture, calm, channel, 144, 145) < 0.2
    expect distance(picture, calm, channel, 173, 174) > 5.0
  }
}

test "under a patch that covers the picture, every frame is the same" {
  patch = Patch { left: 0, top: 0, width: 100, height: 100 }
  scene = Scene { ..Preset.lagoon.scene(), patches: [patch] }
  expect render(scene, each(0, 100), 2) == render(with_ripples_off(scene), 0, 2)
}

test "the corner that two patches share is as dark as the darker one makes it" {
  icons = Patch { ..Spot.icons.patch, darkening: 30 }
  dock = Patch { ..Spot.dock.patch, darkening: 60 }
  corners = [[dock][..], [icons, dock], [dock, icons], [icons]].map(patches => {
    pixels = render(Scene { ..Preset.lagoon.scene(), patches }, 50, 2).pixels
    List.filled_by(22, row => pixels[(158 + row) * 320 * 4..][..48 * 4].list())
  })

  expect corners[1] == corners[0] and corners[2] == corners[0] and corners[3] != corners[0]
}

test "darkening leaves the light alone, and at its fullest leaves only the glaze's glint" {
  bright = render(Scene { ..Preset.lagoon.scene(), patches: [Spot.icons.patch] }, 9, 2)
  patch = Patch { ..Spot.icons.patch, darkening: 100 }
  dark = render(Scene { ..Preset.lagoon.scene(), patches: [patch] }, 9, 2)
  expect dark.meter == bright.meter

  // In calm light 140 cm down, the glint comes to 0.0134, 0.0165 and 0.0153.
  for x in 0..48 { expect dark.pixels[x * 4..][..3] == [36, 39, 38] }
  for channel in 0..3 { expect distance(bright, dark, channel, 78, 320) == 0.0 }
}

// A link or a remembered pool has to go on giving the same picture, which these checksums guard.
fn checksum(scene: Scene) -> Int {
  var sum = 0
  for byte in render(scene, 77, 3).pixels { sum = (sum * 31 + byte) % 1_000_000_007 }
  sum
}

test "every preset, and a deep pool on a phone, keeps its exact picture" {
  expect Preset.all.map(preset => checksum(preset.scene()))
    == [145277291, 63377455, 77600757, 316890039, 567710442, 49028199]
  expect checksum(Scene { ..Preset.lagoon.scene(), depth: 300, sun_height: 30, shape: :phone })
    == 197402722
}

test "a pool with a darkened patch and a tied rhythm keeps its exact picture" {
  patch = Patch { ..Spot.icons.patch, darkening: 40 }

  // In 10 seconds its first ripple asks for 2.5 cycles, which is a tie.
  expect checksum(Scene { ..Preset.lido.scene(), seconds: 10, patches: [patch] }) == 542295769
}

test "with all ripples off, patches leave the meter at 1" {
  scene = with_ripples_off(wildest(:wide, [Patch { ..Spot.icons.patch, darkening: 69 }]))
  expect render(scene, 0, 2).meter == Meter { darkest: 1.0, average: 1.0, brightest: 1.0 }
}

test "at half the pace, the picture takes twice as long to get to the same place" {
  expect render(two_rhythm_lagoon(pace: 50), 60, 2) == render(two_rhythm_lagoon(), 30, 2)
  expect render(two_rhythm_lagoon(pace: 50), 60, 2) != render(two_rhythm_lagoon(), 60, 2)
}

test "at another pace, every frame is that of a pool whose rhythms were multiplied by hand" {
  set_time_limit(5m)
  (pace, slower) = each((150, 30), (25, 5), (200, 40))
  (paced, by_hand) = (two_rhythm_lagoon(pace: pace), two_rhythm_lagoon(slower: slower))
  for frame in 0..360 {
    expect render(paced, u16(frame), 1) == render(by_hand, u16(frame), 1)
  }
}
