// How well white text would read on a patch, by WCAG 2's contrast ratio.
//
// Nothing moves in a patch, so its brightest pixel can be found without drawing a frame. It isn't
// simply the palest tile: the patch may hold only some tiles, or lie under a darker patch, and a
// pixel that's part tile and part grout can be brighter than either.
import ./color { Color, expose }
import ./field { Zoom, steps_per_pixel }
import ./footprint { Extent, Footprint, Share, darkened, share_of }
import ./patch { Darkening }
import ./picture { Daylight }
import ./scene { Scene }
import ./tiles { Run, Tiling }

// Contrasts are in tenths.
pub const readable = 45

// The contrast against the brightest pixel that patch `index` has at any of these zooms.
pub fn contrast(scene: Scene, index: Size, zooms: [Zoom]) -> Int {
  var brightest = 0.0
  for zoom in zooms { brightest = max(brightest, brightest_in(scene, index, zoom)) }
  (10.0 * 1.05 / (brightest + 0.05)).floor().to_int_clamped()
}

// More darkening never lowers the contrast, and black is readable in any light.
pub fn least_darkening(scene: Scene, index: Size, zooms: [Zoom]) -> Darkening {
  List.filled_by(100, darkening => darkening).partition_point(darkening => {
    var tried = copy scene
    tried.patches[index].darkening = darkening
    contrast(tried, index, zooms) < readable
  })
}

fn brightest_in(scene: Scene, index: Size, zoom: Zoom) -> F64 {
  var survey = Survey {
    daylight: Daylight(scene),
    shades: scene.patches.map(it => (Footprint(it, scene, zoom), share_of(it.darkening))),
  }

  (tiling, inside) = (Tiling(scene, zoom), Footprint(scene.patches[index], scene, zoom))
  columns = tiling.runs_across(inside.across.pixels())
  for down in tiling.runs_down(inside.down.pixels()) {
    for across in columns {
      color = tiling.color_at(across.first * steps_per_pixel, down.first * steps_per_pixel)
      survey.look_at(color, across, down)
    }
  }

  survey.brightest
}

type Survey { daylight: Daylight, shades: List<(Footprint, Share)>, brightest: F64 = 0.0 }

// Looks at a block of pixels that have one color under them. None of them is less darkened than by
// each patch's farthest corner, so the block is only split up if it could hold a new brightest.
fn Survey.look_at(edit self, color: Color, across: Run, down: Run) {
  var least: Share = 0
  for (shade, share) in @shades {
    least =
      max(least, shade.fade(share, widest_gap(shade.across, across), widest_gap(shade.down, down)))
  }

  at_most = luminance(@daylight.on_calm(darkened(color, least)))
  if at_most <= @brightest { return }
  if across.size() > down.size() {
    for half in across.halves() { @look_at(color, half, down) }
  } else if down.size() > 1 {
    for half in down.halves() { @look_at(color, across, half) }
  } else {
    @brightest = at_most
  }
}

fn widest_gap(extent: Extent, run: Run) -> Int { max(extent.gap(run.first), extent.gap(run.last)) }

// The light that each byte stands for in sRGB.
const levels: List<F64> = List.filled_by(256, byte => {
  level = F64(byte) / 255.0
  if level <= 0.04045 { level / 12.92 } else { ((level + 0.055) / 1.055).pow(2.4) }
})

// WCAG's relative luminance of the pixel that shows this light.
fn luminance(light: Color) -> F64 {
  0.2126 * levels[expose(light.red)]
    + 0.7152 * levels[expose(light.green)]
    + 0.0722 * levels[expose(light.blue)]
}
