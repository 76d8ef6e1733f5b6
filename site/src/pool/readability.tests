import random
import ./patch { Patch, Spot }
import ./patch_model { is_inside }
import ./presets { Preset }
import ./scene { Glaze }

const stills: List<Zoom> = [12, 24, 32]

fn linear(byte: u8) -> F64 {
  level = F64(byte) / 255.0
  if level <= 0.03928 { level / 12.92 } else { ((level + 0.055) / 1.055).pow(2.4) }
}

// Draws the picture, and looks at every pixel of each patch.
fn brightest_drawn(scene: Scene, zoom: Zoom) -> List<F64> {
  (drawn, amounts) = (picture.render(scene, 7, zoom), List.filled_by(256, at => linear(u8(at))))
  scene.patches.map(patch => {
    var brightest = 0.0
    for at in 0..drawn.width * drawn.height {
      if not is_inside(patch, scene.shape, zoom, at % drawn.width, at / drawn.width) { continue }
      [red, green, blue, ..] = drawn.pixels[at * 4..] else panic("it's in the picture")
      brightest =
        max(brightest, 0.2126 * amounts[red] + 0.7152 * amounts[green] + 0.0722 * amounts[blue])
    }

    brightest
  })
}

fn expect_as_drawn(scene: Scene, zoom: Zoom) {
  for index, brightest in brightest_drawn(scene, zoom) {
    expect brightest_in(scene, index, zoom) == brightest
    tenths = F64(contrast(scene, index, [zoom]))
    expect tenths / 10.0 <= 1.05 / (brightest + 0.05) < (tenths + 1.0) / 10.0
  }
}

test "the contrast is that of the brightest pixel that's drawn in the patch" (scene: Scene) {
  set_time_limit(120s)
  expect_as_drawn(scene, 1)
}

test "the contrast is as drawn in HD, for small patches in darker ones' soft edges, on every glaze" {
  set_time_limit(120s)
  glaze = Glaze.all[each(0..Glaze.all.size)]
  var draw = random.new(Int(glaze))
  patches = List.filled_by(4, _ => Patch {
    left: 40 + draw.below(14),
    top: 35 + draw.below(24),
    width: 4 + draw.below(5),
    height: 4 + draw.below(5),
    edge: 5 + draw.below(36),
    darkening: draw.below(101),
  })

  expect_as_drawn(Scene { glaze, tile_size: :large, patches }, 12)
}

test "of several sizes, the one with the brightest pixel decides the contrast" {
  // At one pixel to a centimeter the grout is too thin to show its full color.
  scene = Scene { patches: [Patch { ..Spot.icons.patch, darkening: 80 }] }
  expect contrast(scene, 0, [1]) > contrast(scene, 0, [12])
  expect contrast(scene, 0, each([1, 12], [12, 1])) == contrast(scene, 0, [12])
}

test "Icons reads 2.1 on Lagoon, and needs no darkening on Night swim" {
  patches: List<Patch> = [Spot.icons.patch]
  expect contrast(Scene { ..Preset.lagoon.scene(), patches }, 0, stills) == 21
  expect least_darkening(Scene { ..Preset.night.scene(), patches }, 0, stills) == 0
}

test "the least darkening is readable, and none that's less is" (scene: Scene) {
  set_time_limit(120s)
  index = scene.patches.size - 1
  if index < 0 { return }
  least = least_darkening(scene, index, [1])
  var tried = copy scene
  for darkening in [0, least / 2, max(0, least - 1), least, 100] {
    tried.patches[index].darkening = darkening
    expect (contrast(tried, index, [1]) >= 45) == (darkening >= least)
  }
}
