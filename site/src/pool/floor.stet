// The light on the pool's floor. It's counted in whole units, so none is made or lost by rounding.
import ./field { steps_per_pixel }

// The light that enters the water above each pixel.
pub const sunlight = 1 << 30

pub inline fn suns(light: Int) -> F64 { F64(light) / F64(sunlight) }

// A stretch of the floor, in `steps_per_pixel`. It may run past an edge and onto the other side.
pub data Span { start: Int, end: Int } where start < end

pub type Floor { pub readonly width: Size, pub readonly rows: List<List<Int>> }
  claim every row in @rows { row.size == @width }
  // A bright line can't be paid for with a darkness that's deeper than no light at all.
  claim every row in @rows {
    every light in row { light >= 0 }
  }

pub fn Floor.dark(width: Size, height: Size) -> Floor {
  claim result.width == width and result.rows.size == height
  claim result.total() == 0 and result.is_lit_by(0)

  Floor { width, rows: List.filled(height, List.filled(width, 0)) }
}

pub spec fn Floor.total(self) -> Int { @rows.sum(row => row.sum()) }

// Whether every pixel has just this much light.
pub spec fn Floor.is_lit_by(self, level: Int) -> Bool {
  every row in @rows {
    every light in row { light == level }
  }
}

// Whether the pixels before this one, row by row, have plain sunlight, and the rest have none yet.
pub spec fn Floor.is_lit_before(self, x: Int, y: Int) -> Bool {
  every j, row in @rows {
    every i, light in row {
      light == if j < y or (j == y and i < x) { sunlight } else { 0 }
    }
  }
}

pub spec fn Span.is_pixel(self, pixel: Int) -> Bool {
  @start == pixel * steps_per_pixel and @end == @start + steps_per_pixel
}

// Brings a position that's past an edge back in at the opposite one.
pub inline fn wrap(position: Int, size: Size) -> Int {
  if 0 <= position < size { position } else { position.floor_mod(size) }
}

inline fn pixel_of(step: Int) -> Int { step.floor_div(steps_per_pixel) }

// How much of the span lies in a pixel that it touches.
inline fn Span.overlap(self, pixel: Int) -> Int {
  min(@end, (pixel + 1) * steps_per_pixel) - max(@start, pixel * steps_per_pixel)
}

pub inline fn Floor.add(edit self, x: Int, y: Int, light: Int) {
  require 0 <= x < @width, 0 <= y < @rows.size
  proved require @rows[y][x] + light >= 0
  claim @total() == old @total() + light

  @rows[y][x] += light
}

// Spreads one pixel's sunlight evenly over the rectangle where its beam lands.
pub inline fn Floor.shine(edit self, across: Span, down: Span) {
  claim @width == old @width and @rows.size == old @rows.size
  claim @total() == old @total() + sunlight

  // A beam that lands exactly on the next dark pixel lights that one alone.
  spec column = pixel_of(across.start)
  spec row = pixel_of(down.start)
  spec is_next = across.is_pixel(column)
    and down.is_pixel(row)
    and 0 <= column < old @width
    and 0 <= row < old @rows.size
    and old @is_lit_before(column, row)
  claim if is_next { @is_lit_before(column + 1, row) }

  density = sunlight / ((across.end - across.start) * (down.end - down.start))
  (left, top) = (pixel_of(across.start), pixel_of(down.start))
  var rest = sunlight
  for y in top..=pixel_of(down.end - 1) {
    invariant if is_next {
      @is_lit_before(left + y - top, top) and rest == (top + 1 - y) * sunlight
    }

    for x in left..=pixel_of(across.end - 1) {
      invariant if is_next { @is_lit_before(x, top) and rest == (left + 1 - x) * sunlight }

      share = (density * down.overlap(y) * across.overlap(x)).clamp(0, rest)
      @add(wrap(x, @width), wrap(y, @rows.size), share)
      rest -= share
    }
  }

  // The first pixel gets what the division left over.
  @add(wrap(left, @width), wrap(top, @rows.size), rest)
}

// Moves a quarter of the difference between two pixels from the brighter to the darker.
inline fn Floor.mingle(edit self, x: Int, y: Int, other_x: Int, other_y: Int) {
  flow = (@rows[y][x] - @rows[other_y][other_x]) / 4
  @add(x, y, -flow)
  @add(other_x, other_y, flow)
}

// Takes the jagged edge off the finest lines.
pub fn Floor.soften(edit self) {
  claim @width == old @width and @rows.size == old @rows.size
  claim @total() == old @total()
  claim if old @is_lit_by(sunlight) { @is_lit_by(sunlight) }

  (width, height) = (@width, @rows.size)
  for y in 0..height {
    for x in 0..width {
      @mingle(x, y, wrap(x + 1, width), y)
      @mingle(x, y, x, wrap(y + 1, height))
    }
  }
}
