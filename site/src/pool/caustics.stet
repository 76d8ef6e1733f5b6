// Gathers the bent sunlight on the floor. The light above each pixel is a beam, which is bright
// where the ripples squeeze it and dim where they spread it.
import ./field { Zoom, steps_per_pixel }
import ./floor { Floor, Span, sunlight, suns, wrap }
import ./footprint { is_in_patch, whole }
import ./refraction { Mesh, Shifts }
import ./scene { Scene }
import ./stilling { Stilling, still }
import ./surface

// The wildest water would spread a beam over hundreds of pixels, and take seconds to draw.
const widest_beam = 5 * steps_per_pixel

// Where a beam lands along one axis, given how far three of its corners have moved that way: its
// first, the next one along the axis, and the one beside the first. It's as long as the longer of
// those two edges, so that beams which have been twisted leave no gaps.
inline fn landing(pixel: Int, first: Int, next: Int, beside: Int) -> Span {
  claim if first == 0 and next == 0 and beside == 0 { result.is_pixel(pixel) }

  longer_edge = max((steps_per_pixel + next - first).abs(), (beside - first).abs())
  length = longer_edge.clamp(1, widest_beam)
  start = pixel * steps_per_pixel + (steps_per_pixel + next + beside - length).floor_div(2)
  Span { start, end: start + length }
}

fn gather_row(edit floor: Floor, y: Int, top: Shifts, bottom: Shifts) {
  require 0 <= y < floor.rows.size
  claim floor.width == old floor.width and floor.rows.size == old floor.rows.size
  claim floor.total() == old floor.total() + floor.width * sunlight
  spec is_even = top.are_zero() and bottom.are_zero() and old floor.is_lit_before(0, y)
  claim if is_even { floor.is_lit_before(0, y + 1) }

  for x in 0..floor.width {
    invariant if is_even { floor.is_lit_before(x, y) }

    floor.shine(
      landing(x, top.across[x], top.across[x + 1], bottom.across[x]),
      landing(y, top.down[x], bottom.down[x], top.down[x + 1]),
    )
  }
}

pub fn gather(mesh: Mesh, zoom: Zoom) -> Floor {
  claim result.width == mesh.across.width * zoom and result.rows.size == mesh.across.height * zoom
  claim result.total() == result.width * result.rows.size * sunlight
  claim if mesh.is_flat() { result.is_lit_by(sunlight) }

  var floor = Floor.dark(mesh.across.width * zoom, mesh.across.height * zoom)
  var top = mesh.row(0, zoom)
  for y in 0..floor.rows.size {
    invariant if mesh.is_flat() { top.are_zero() and floor.is_lit_before(0, y) }

    bottom = mesh.row(y + 1, zoom)
    gather_row(edit floor, y, top, bottom)
    top = bottom
  }

  floor.soften()
  floor
}

// There's no stilling unless there are both ripples and patches.
pub data Lighting { mesh: Mesh, floor: Floor, stilling: Stilling? = none }

// Whether the pixel has one sun of every color, and no sway.
pub spec fn Lighting.is_calm_at(self, x: Int, y: Int) -> Bool {
  if not (0 <= y < @floor.rows.size and 0 <= x < @floor.width) { return false }
  stilling = @stilling else return @mesh.is_flat() and @floor.is_lit_by(sunlight)
  @floor.rows[y][x] == sunlight and stilling.is_still_at(x, y)
}

// Row `y` in suns, for a color whose light comes from this many pixels to the right and below.
pub fn Lighting.fringe(self, y: Int, right: Int, below: Int) -> List<F64> {
  claim every x in 0..@floor.width {
    if @is_calm_at(x, y) { identical(result[x], 1.0) }
  }

  if @stilling is some(stilling) { return stilling.fringe(y, right, below) }
  lights = @floor.rows[wrap(y + below, @floor.rows.size)]
  first = wrap(right, @floor.width)
  prove identical(suns(sunlight), 1.0)
  (lights[first..] + lights[..first]).map(suns)
}

// How far the water bends the view of each pixel in row `y`.
pub fn Lighting.sway(self, y: Int, zoom: Zoom) -> Shifts {
  claim every x in 0..min(@floor.width, min(result.across.size, result.down.size)) {
    if @is_calm_at(x, y) { result.across[x] == 0 and result.down[x] == 0 }
  }

  var shifts = @mesh.row(y, zoom)
  if @stilling is some(stilling) { stilling.steady(y, edit shifts) }
  shifts
}

// The light at one frame of the loop. Every picture is painted from this.
pub fn light(scene: Scene, frame: u16, zoom: Zoom) -> Lighting {
  spec floor = result.floor
  claim floor.width == scene.shape.width * zoom and floor.rows.size == scene.shape.height * zoom

  // Ripples and patches redistribute the light without adding any, or losing any.
  claim floor.total() == floor.width * floor.rows.size * sunlight

  // With all ripples off, the floor is lit evenly.
  claim if (every ripple in scene.ripples { not ripple.is_on }) {
    floor.is_lit_by(sunlight) and result.mesh.is_flat() and result.stilling is none
  }

  // So is a patch, in any water.
  claim every y in 0..floor.rows.size {
    every x in 0..floor.width {
      if is_in_patch(scene, zoom, x, y) { result.is_calm_at(x, y) }
    }
  }

  mesh = refraction.bend(scene, surface.slopes(scene, frame))
  nets = gather(mesh, zoom)
  if scene.patches.is_empty() or scene.is_calm() { return Lighting { mesh, floor: nets } }
  stillness = List.filled_by(nets.rows.size, y => footprint.stillness(scene, zoom, y))
  (stilled, stilling) = still(nets, stillness)
  Lighting { mesh, floor: stilled, stilling }
}
