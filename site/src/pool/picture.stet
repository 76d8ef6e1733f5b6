// Paints one frame: the tiles, seen through the water, under the light that has gathered on them.
import ./caustics { Lighting }
import ./color { Color, expose }
import ./field { Zoom, steps_per_pixel }
import ./floor { Floor, sunlight, suns, wrap }
import ./refraction
import ./scene { Scene }
import ./tiles { Tiling }

// The water bends the view of the tiles too. In full, that would be too restless to look at.
const sway_divisor = 8

const high_sun = Color { red: 0.7, green: 0.66, blue: 0.58 }
const low_sun = Color { red: 0.8, green: 0.58, blue: 0.36 }
const sky = Color { red: 0.16, green: 0.27, blue: 0.38 }

// The light on the floor, as multiples of what calm water would let through.
pub data Meter { darkest: F64, average: F64, brightest: F64 }

// Each pixel has four bytes, for red, green, blue and opacity.
pub data Picture { width: Size, height: Size, pixels: List<u8>, meter: Meter }

pub fn render(scene: Scene, frame: u16, zoom: Zoom) -> Picture {
  lighting = caustics.light(scene, frame, zoom)
  Picture {
    width: lighting.floor.width,
    height: lighting.floor.rows.size,
    pixels: paint(scene, lighting, zoom),
    meter: measure(lighting.floor),
  }
}

fn measure(floor: Floor) -> Meter {
  var darkest = sunlight, brightest = 0, total = 0
  for row in floor.rows {
    for light in row {
      darkest = min(darkest, light)
      brightest = max(brightest, light)
      total += light
    }
  }

  average = total / (floor.width * floor.rows.size)
  Meter { darkest: suns(darkest), average: suns(average), brightest: suns(brightest) }
}

// What's left of each color after the way down and back. Water takes the red first.
fn water_tint(scene: Scene) -> Color {
  meters = F64(scene.depth) / 100.0
  Color { red: (-0.3 * meters).exp(), green: (-0.09 * meters).exp(), blue: (-0.03 * meters).exp() }
}

fn sun_color(scene: Scene) -> Color {
  high_sun.mixed(low_sun, (F64(90 - scene.sun_height) / 60.0).powi(2))
}

fn paint(scene: Scene, lighting: Lighting, zoom: Zoom) -> List<u8> {
  (rows, width) = (lighting.floor.rows[..], lighting.floor.width)
  tiling = Tiling(scene, zoom)
  sun = sun_color(scene).filtered_by(water_tint(scene))
  shade = sky.filtered_by(water_tint(scene))
  fringe = refraction.blue_fringe(scene) * F64(zoom)
  (right, below) = (fringe.x.round().to_int_clamped(), fringe.y.round().to_int_clamped())

  var pixels = List.filled(width * rows.size * 4, u8(255))
  for y, greens in rows {
    reds = rows[wrap(y + below, rows.size)]
    blues = rows[wrap(y - below, rows.size)]
    shifts = lighting.mesh.row(y, zoom)
    for x, green in greens {
      (red, blue) = (reds[wrap(x + right, width)], blues[wrap(x - right, width)])
      direct = sun.filtered_by(Color { red: suns(red), green: suns(green), blue: suns(blue) })
      tile = tiling.color_at(
        x * steps_per_pixel + shifts.across[x] / sway_divisor,
        y * steps_per_pixel + shifts.down[x] / sway_divisor,
      )
      put(edit pixels, y * width + x, lit(tile, direct, shade))
    }
  }

  pixels
}

// A glaze glints in strong light whatever its color, which lets the brightest lines go white.
inline fn lit(tile: Color, direct: Color, shade: Color) -> Color {
  tile.filtered_by(direct + shade) + direct * (min(direct.green, 4.0) * 0.05)
}

inline fn put(edit pixels: [u8], at: Int, color: Color) {
  pixels[at * 4] = expose(color.red)
  pixels[at * 4 + 1] = expose(color.green)
  pixels[at * 4 + 2] = expose(color.blue)
}
