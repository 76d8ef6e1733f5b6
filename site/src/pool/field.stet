// A length that's known at each centimeter of the pool, and read smoothly at each pixel.

// Pixels to a centimeter.
pub type Zoom = Int where 1 <= it <= 32

pub const units_per_centimeter = 1 << 16
pub const steps_per_pixel = 1 << 8
const whole_weight = 1 << 16
const weighted_units_per_step = whole_weight * units_per_centimeter / steps_per_pixel

// The knots go row by row, in `units_per_centimeter`.
pub data Field { width: Size, height: Size, knots: List<Int> }

pub fn Field.is_zero(self) -> Bool { @knots.all(knot => knot == 0) }

// How much each of four knots counts in a cubic B-spline, `offset` pixels past the second one.
// Anything less smooth would show the knots as creases in the light.
fn weights(offset: Int, zoom: Zoom) -> [Int; 4] {
  (near, far, cube) = (offset, zoom - offset, zoom * zoom * zoom)
  first = far * far * far * whole_weight / (6 * cube)
  second = (3 * near * near * (near - 2 * zoom) + 4 * cube) * whole_weight / (6 * cube)
  fourth = near * near * near * whole_weight / (6 * cube)
  [first, second, whole_weight - first - second - fourth, fourth]
}

// The field where each column of knots crosses pixel row `y`, times `whole_weight`. There's a spare
// column on the left, and three on the right.
fn Field.crossings(self, y: Int, zoom: Zoom) -> List<Int> {
  claim if @is_zero() {
    every value in result { value == 0 }
  }

  var values = List.filled(@width + 4, 0)
  for tap, weight in weights(y % zoom, zoom) {
    start = (y / zoom + tap - 1).floor_mod(@height) * @width
    for column in 0..values.size {
      values[column] += weight * @knots[start + (column - 1).floor_mod(@width)]
    }
  }

  values
}

// The field at each pixel of row `y`, in `steps_per_pixel`. It runs one centimeter past the right
// edge, so that the last pixel has a right side too.
pub fn Field.row(self, y: Int, zoom: Zoom) -> List<Int> {
  claim if @is_zero() {
    every value in result { value == 0 }
  }

  crossings = @crossings(y, zoom).map(value => value * zoom / whole_weight)
  blends = List.filled_by(zoom, offset => weights(offset, zoom))
  var values = List.filled((@width + 1) * zoom, 0)
  for column in 0..=@width {
    [a, b, c, d, ..] = crossings[column..] else panic("there are crossings to spare")
    for offset, blend in blends {
      sum = a * blend[0] + b * blend[1] + c * blend[2] + d * blend[3]
      values[column * zoom + offset] = sum.floor_div(weighted_units_per_step)
    }
  }

  values
}
