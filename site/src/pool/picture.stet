// Paints one frame: the tiles, seen through the water, under the light that has gathered on them.
import ./caustics { Lighting }
import ./color { Color, expose }
import ./field { Zoom, steps_per_pixel }
import ./floor { Floor, sunlight, suns }
import ./footprint { Share, darkened, is_in_patch }
import ./refraction
import ./scene { Scene }
import ./surface
import ./tiles { Tiling }

// The water bends the view of the tiles too. In full, that would be too restless to look at.
const sway_divisor = 8

const high_sun = Color { red: 0.7, green: 0.66, blue: 0.58 }
const low_sun = Color { red: 0.8, green: 0.58, blue: 0.36 }
const sky = Color { red: 0.16, green: 0.27, blue: 0.38 }

// The light on the floor, as multiples of what calm water would let through.
pub data Meter { darkest: F64, average: F64, brightest: F64 }

// Each pixel has four bytes, for red, green, blue and opacity.
pub data Picture { width: Size, height: Size, pixels: List<u8>, meter: Meter }

pub fn render(scene: Scene, frame: u16, zoom: Zoom) -> Picture {
  spec area = result.width * result.height
  claim result.width == scene.shape.width * zoom and result.height == scene.shape.height * zoom
  claim result.pixels.size == 4 * area
  claim result.meter.average == 1.0

  // With all ripples off, the floor looks evenly lit too. In any water, so does each patch.
  claim is_evenly_lit(result.pixels, area, result.width, scene, zoom, Ground(bare(scene), zoom))

  lighting = caustics.light(scene, frame, zoom)
  (width, height) = (lighting.floor.width, lighting.floor.rows.size)
  pixels = paint(bare(scene), lighting, zoom)
  prove every at in 0..width * height {
    if is_quiet(scene, zoom, width, at) { is_calm(lighting, at) }
  }

  Picture { width, height, pixels, meter: measure(lighting.floor) }
}

// The ripples reach a picture through its lighting alone, and the rest is painted from this.
fn bare(scene: Scene) -> Scene { Scene { ..scene, ripples: [] } }

// What gives the floor its own color: the tiles, and the patches' darkening of each pixel.
type Ground { tiling: Tiling, darkness: List<List<Share>> }

fn Ground.new(scene: Scene, zoom: Zoom) -> Ground {
  Ground {
    tiling: Tiling(scene, zoom),
    darkness: List.filled_by(scene.shape.height * zoom, y => footprint.darkness(scene, zoom, y)),
  }
}

// Whether the pixel has to look calm.
spec fn is_quiet(scene: Scene, zoom: Zoom, width: Int, at: Int) -> Bool {
  opaque
  (every ripple in scene.ripples { not ripple.is_on })
    or (width > 0 and is_in_patch(scene, zoom, at % width, at / width))
}

// Whether each quiet pixel among the first `count` shows its calm color.
spec fn is_evenly_lit(
  pixels: [u8],
  count: Int,
  width: Int,
  scene: Scene,
  zoom: Zoom,
  ground: Ground,
) -> Bool {
  every at in 0..count {
    if is_quiet(scene, zoom, width, at) {
      shows(pixels, at, calm_color(bare(scene), ground, width, at))
    }
  }
}

// The same for each pixel whose lighting is calm.
spec fn is_true_to_calm(
  pixels: [u8],
  count: Int,
  scene: Scene,
  lighting: Lighting,
  ground: Ground,
) -> Bool {
  every at in 0..count {
    if is_calm(lighting, at) {
      shows(pixels, at, calm_color(scene, ground, lighting.floor.width, at))
    }
  }
}

spec fn is_calm(lighting: Lighting, at: Int) -> Bool {
  opaque
  width = lighting.floor.width
  width > 0 and lighting.is_calm_at(at % width, at / width)
}

// The floor's own color right under a pixel, in a light that's the same everywhere.
spec fn calm_color(scene: Scene, ground: Ground, width: Int, at: Int) -> Color {
  opaque
  (x, y) = (at % max(1, width), at / max(1, width))
  glaze = ground.tiling.color_under(x * steps_per_pixel, y * steps_per_pixel)
  in_calm_light(scene, darkened(glaze, ground.darkness.get(y)?.get(x) else 0))
}

spec fn in_calm_light(scene: Scene, tile: Color) -> Color {
  one_sun = Color { red: 1.0, green: 1.0, blue: 1.0 }
  tint = water_tint(scene)
  lit(tile, sun_color(scene).filtered_by(tint).filtered_by(one_sun), sky.filtered_by(tint))
}

spec fn shows(pixels: [u8], at: Int, color: Color) -> Bool {
  pixels[at * 4] == expose(color.red)
    and pixels[at * 4 + 1] == expose(color.green)
    and pixels[at * 4 + 2] == expose(color.blue)
}

fn measure(floor: Floor) -> Meter {
  claim if floor.total() == floor.width * floor.rows.size * sunlight { result.average == 1.0 }

  var darkest = sunlight, brightest = 0, total = 0
  for y, row in floor.rows {
    invariant total == floor.rows[..y].sum(done => done.sum())

    for x, light in row {
      invariant total == floor.rows[..y].sum(done => done.sum()) + row[..x].sum()

      darkest = min(darkest, light)
      brightest = max(brightest, light)
      total += light
    }
  }

  average = total / (floor.width * floor.rows.size)
  Meter { darkest: suns(darkest), average: suns(average), brightest: suns(brightest) }
}

// What's left of each color after the way down and back. Water takes the red first.
fn water_tint(scene: Scene) -> Color {
  meters = F64(scene.depth) / 100.0
  Color { red: (-0.3 * meters).exp(), green: (-0.09 * meters).exp(), blue: (-0.03 * meters).exp() }
}

fn sun_color(scene: Scene) -> Color {
  high_sun.mixed(low_sun, (F64(90 - scene.sun_height) / 60.0).powi(2))
}

// The light that reaches the floor under calm water, from the sun and from the sky.
pub type Daylight { sun: Color, shade: Color }

pub fn Daylight.new(scene: Scene) -> Daylight {
  tint = water_tint(scene)
  Daylight { sun: sun_color(scene).filtered_by(tint), shade: sky.filtered_by(tint) }
}

pub inline fn Daylight.on_calm(self, tile: Color) -> Color { lit(tile, @sun, @shade) }

fn paint(scene: Scene, lighting: Lighting, zoom: Zoom) -> List<u8> {
  spec area = lighting.floor.width * lighting.floor.rows.size
  claim result.size == 4 * area
  claim is_true_to_calm(result, area, scene, lighting, Ground(scene, zoom))

  (rows, width) = (lighting.floor.rows[..], lighting.floor.width)
  ground = Ground(scene, zoom)
  Daylight { sun, shade } = Daylight(scene)
  fringe = refraction.blue_fringe(scene) * F64(zoom)
  (right, below) = (fringe.x.round().to_int_clamped(), fringe.y.round().to_int_clamped())

  var pixels = List.filled(width * rows.size * 4, u8(255))
  for y, greens in rows {
    invariant is_true_to_calm(pixels, y * width, scene, lighting, ground)

    (reds, blues) = (lighting.fringe(y, right, below), lighting.fringe(y, -right, -below))
    shifts = lighting.sway(y, zoom)
    darkness = ground.darkness[y]
    for x, green in greens {
      invariant is_true_to_calm(pixels, y * width + x, scene, lighting, ground)

      direct = sun.filtered_by(Color { red: reds[x], green: suns(green), blue: blues[x] })
      glaze = ground.tiling.color_at(
        x * steps_per_pixel + shifts.across[x] / sway_divisor,
        y * steps_per_pixel + shifts.down[x] / sway_divisor,
      )
      tile = darkened(glaze, darkness[x])

      // Where it's calm each color gets exactly one sun, and the tiles don't sway.
      prove if is_calm(lighting, y * width + x) {
        identical(lit(tile, direct, shade), calm_color(scene, ground, width, y * width + x))
      } by {
        if is_calm(lighting, y * width + x) {
          prove (y * width + x) % width == x and (y * width + x) / width == y
          prove lighting.is_calm_at(x, y)
          prove identical(reds[x], 1.0) and green == sunlight and identical(blues[x], 1.0)
          prove identical(suns(sunlight), 1.0)
          prove identical(direct, sun.filtered_by(Color { red: 1.0, green: 1.0, blue: 1.0 }))
          prove shifts.across[x] == 0 and shifts.down[x] == 0
        }
      }

      put(edit pixels, y * width + x, lit(tile, direct, shade))
    }
  }

  pixels
}

// A glaze glints in strong light whatever its color, which lets the brightest lines go white.
inline fn lit(tile: Color, direct: Color, shade: Color) -> Color {
  tile.filtered_by(direct + shade) + direct * (min(direct.green, 4.0) * 0.05)
}

inline fn put(edit pixels: [u8], at: Int, color: Color) {
  pixels[at * 4] = expose(color.red)
  pixels[at * 4 + 1] = expose(color.green)
  pixels[at * 4 + 2] = expose(color.blue)
}

// One loop later, the picture is the same to the last byte.
pub proof fn picture_repeats(scene: Scene, frame: u16, later: u16, zoom: Zoom) {
  require later == frame + 30 * scene.seconds
  claim if render(scene, frame, zoom) returns first {
    if render(scene, later, zoom) returns second { second.pixels == first.pixels }
  }

  surface.water_repeats(scene, frame, later)
}

// Inside a patch nothing moves: in any frame, each pixel is what it would be with all ripples off.
pub proof fn patches_hold_still(
  scene: Scene,
  calm: Scene,
  frame: u16,
  other_frame: u16,
  zoom: Zoom,
  at: Size,
) {
  require identical(calm, Scene { ..scene, ripples: calm.ripples })
  require every ripple in calm.ripples { not ripple.is_on }

  spec width = scene.shape.width * zoom

  require at < width * (scene.shape.height * zoom)
    and is_in_patch(scene, zoom, at % width, at / width)

  claim if render(scene, frame, zoom) returns rippling {
    if render(calm, other_frame, zoom) returns resting {
      every color in 0..3 {
        rippling.pixels[at * 4 + color] == resting.pixels[at * 4 + color]
      }
    }
  }
}
