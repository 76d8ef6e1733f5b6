// Where the patches lie among a picture's pixels, and how strongly they act on each one.
import ./color { Color }
import ./field { Zoom }
import ./patch { Darkening, Patch }
import ./scene { Scene }
import ./tiles { Run }

// How much of something a patch takes away, from none of it to the `whole`.
pub const whole = 1 << 15
pub type Share = u16 where it <= whole

// A stretch of one axis, in hundredths of a pixel, which makes every whole percent exact.
pub data Extent { start: Int, end: Int }

fn Extent.new(start_percent: Int, length_percent: Int, pixels: Int) -> Extent {
  Extent { start: start_percent * pixels, end: (start_percent + length_percent) * pixels }
}

// How far outside it the pixel's center is. This doesn't go round the picture's edges.
pub inline fn Extent.gap(self, pixel: Int) -> Int {
  center = 100 * pixel + 50
  max(0, max(@start - center, center - @end))
}

// The pixels whose centers are in it.
pub fn Extent.pixels(self) -> Run {
  claim every pixel: Int {
    (result.first <= pixel <= result.last) == (@start <= 100 * pixel + 50 <= @end)
  }

  Run { first: (@start - 50).ceil_div(100), last: (@end - 50).floor_div(100) }
}

// `edge` is in hundredths of a pixel too.
pub data Footprint { across: Extent, down: Extent, edge: Int } where edge > 0

pub fn Footprint.new(patch: Patch, scene: Scene, zoom: Zoom) -> Footprint {
  Footprint {
    across: Extent(patch.left, patch.width, scene.shape.width * zoom),
    down: Extent(patch.top, patch.height, scene.shape.height * zoom),
    edge: 100 * patch.edge * zoom,
  }
}

// What's left of a share at these gaps from the rectangle. The curve is level at both ends of the
// soft edge, so neither shows as a line.
pub inline fn Footprint.fade(self, share: Share, across: Int, down: Int) -> Share {
  if across == 0 and down == 0 { return share }
  if across >= @edge or down >= @edge { return 0 }
  near = max(0.0, 1.0 - F64(across * across + down * down).sqrt() / F64(@edge))
  u16((near * near * (3.0 - 2.0 * near) * F64(share)).to_int_clamped(0, whole))
}

// Raises each pixel of row `y` to what's left of the share there, unless it has more already.
fn Footprint.press(self, share: Share, y: Int, edit row: [Share]) {
  claim every x in 0..row.size { row[x] >= (old row)[x] }
  claim every x in 0..row.size {
    if @across.gap(x) == 0 and @down.gap(y) == 0 { row[x] >= share }
  }

  down = @down.gap(y)
  if share == 0 or down >= @edge { return }
  reached = Extent { start: @across.start - @edge, end: @across.end + @edge }.pixels()
  for x in max(0, reached.first)..min(row.size, reached.last + 1) {
    row[x] = max(row[x], @fade(share, @across.gap(x), down))
  }
}

// Whether the pixel's center is in any of the patches.
pub spec fn is_in_patch(scene: Scene, zoom: Zoom, x: Int, y: Int) -> Bool {
  any patch in scene.patches {
    holds(patch, scene.shape.width * zoom, scene.shape.height * zoom, x, y)
  }
}

spec fn holds(patch: Patch, width: Int, height: Int, x: Int, y: Int) -> Bool {
  patch.left * width <= 100 * x + 50 <= (patch.left + patch.width) * width
    and patch.top * height <= 100 * y + 50 <= (patch.top + patch.height) * height
}

// How much of the water's movement is taken from each pixel of row `y`.
pub fn stillness(scene: Scene, zoom: Zoom, y: Int) -> List<Share> {
  claim result.size == scene.shape.width * zoom
  claim every x in 0..result.size {
    if is_in_patch(scene, zoom, x, y) { result[x] == whole }
  }

  var row = List<Share>.filled(scene.shape.width * zoom, 0)
  for patch in scene.patches { Footprint(patch, scene, zoom).press(whole, y, edit row) }
  row
}

// How much of the floor's color is taken from each pixel of row `y`.
pub fn darkness(scene: Scene, zoom: Zoom, y: Int) -> List<Share> {
  var row = List<Share>.filled(scene.shape.width * zoom, 0)
  for patch in scene.patches {
    Footprint(patch, scene, zoom).press(share_of(patch.darkening), y, edit row)
  }

  row
}

pub fn share_of(darkening: Darkening) -> Share { u16(whole * darkening / 100) }

pub inline fn darkened(color: Color, share: Share) -> Color {
  color * (1.0 - F64(share) / F64(whole))
}
