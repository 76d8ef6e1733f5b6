// Bends a mesh of sunlight through the water's surface, by Snell's law.
import ./field { Field, Zoom, units_per_centimeter }
import ./scene { Scene }
import ./vector { Vector }

// Water's index of refraction, for green light and for blue.
const green_index = 1.335
const blue_index = 1.34

// How far the ripples move each knot of the mesh, from where calm water would have let it land.
// A slanting sun also carries all of the light to one side, and the picture follows it there.
pub data Mesh { across: Field, down: Field }

pub fn Mesh.is_flat(self) -> Bool { @across.is_zero() and @down.is_zero() }

// How far the light has moved at each pixel of a row, in `steps_per_pixel`.
pub data Shifts { across: List<Int>, down: List<Int> }

pub fn Shifts.are_zero(self) -> Bool {
  @across.all(shift => shift == 0) and @down.all(shift => shift == 0)
}

pub fn Mesh.row(self, y: Int, zoom: Zoom) -> Shifts {
  claim if @is_flat() { result.are_zero() }

  Shifts { across: @across.row(y, zoom), down: @down.row(y, zoom) }
}

// The way that sunlight travels, as a unit vector.
type Ray { sideways: Vector, downward: F64 }

fn Ray.from_sun(scene: Scene) -> Ray {
  height = F64(scene.sun_height).to_radians()
  Ray { sideways: Vector.toward(scene.sun_direction) * -height.cos(), downward: height.sin() }
}

// How far the ray goes sideways for each centimeter that it sinks, under water with this slope.
fn Ray.drift(self, slope: Vector, index: F64) -> Vector {
  upward = 1.0 / (1.0 + slope.dot(slope)).sqrt()
  cosine_above = max(0.0, (@sideways.dot(slope) + @downward) * upward)
  bend = (index * index - 1.0 + cosine_above * cosine_above).sqrt() - cosine_above
  (@sideways + slope * (bend * upward)) / (@downward + bend * upward)
}

fn to_units(centimeters: F64) -> Int { (centimeters * F64(units_per_centimeter)).to_int_clamped() }

pub fn bend(scene: Scene, slopes: [Vector]) -> Mesh {
  claim result.across.width == scene.shape.width and result.across.height == scene.shape.height
  claim if (every slope in slopes { identical(slope, Vector {}) }) { result.is_flat() }

  ray = Ray.from_sun(scene)
  calm = ray.drift(Vector {}, green_index) * F64(scene.depth)
  var across = List<Int>(), down = List<Int>()
  for slope in slopes {
    landing = ray.drift(slope, green_index) * F64(scene.depth)
    across.push(to_units(landing.x) - to_units(calm.x))
    down.push(to_units(landing.y) - to_units(calm.y))
  }

  (width, height) = (scene.shape.width, scene.shape.height)
  Mesh {
    across: Field { width, height, knots: across },
    down: Field { width, height, knots: down },
  }
}

// Where blue light lands beside green, in centimeters. Red lands about as far the other way.
pub fn blue_fringe(scene: Scene) -> Vector {
  ray = Ray.from_sun(scene)
  (ray.drift(Vector {}, blue_index) - ray.drift(Vector {}, green_index)) * F64(scene.depth)
}
