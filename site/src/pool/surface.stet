// Adds the ripples' waves together. Only the water's slope bends light, so that's all that's kept.
//
// The pool has no walls. A wave that leaves by one edge comes back in at the opposite one.
import math { tau }
import ./rhythm
import ./scene { Kind, Ripple, Scene, Shape }
import ./vector { Vector }

// Strength sets how tightly a crest curves, and not how tall it is, so that waves of the same
// strength come into focus at the same depth whatever their length. This is per centimeter.
const full_curvature = 0.05

// A ripple at one instant. Its height is `amplitude * fade² * sin(wavenumber * distance - angle)`,
// where the fade is `1 - (radius / reach)²`.
type Wave { kind: Kind, heading: Vector, amplitude: F64, wavenumber: F64, reach: F64, angle: F64 }

fn Wave.new(ripple: Ripple, seconds: rhythm.LoopSeconds, phase: Int) -> Wave {
  wavenumber = tau / F64(ripple.wavelength)
  Wave {
    kind: ripple.kind,
    heading: Vector.toward(ripple.heading),
    amplitude: full_curvature * F64(ripple.strength) / 100.0 / (wavenumber * wavenumber),
    wavenumber,
    reach: F64(ripple.reach),
    angle: tau * F64(phase) / F64(rhythm.frame_count(seconds)),
  }
}

// How far the wave has traveled to get to `offset`, and the gradient of that distance.
fn Wave.travel(self, offset: Vector) -> (F64, Vector) {
  if @kind == :swell { return (offset.dot(@heading), @heading) }

  // Rings start a little way out, or the water would come to a point in the middle.
  distance = (offset.dot(offset) + 1.0 / (@wavenumber * @wavenumber)).sqrt()
  (distance, offset * (1.0 / distance))
}

// The gradient of the wave's height, at `offset` from its source.
fn Wave.slope(self, offset: Vector) -> Vector {
  fade = 1.0 - offset.dot(offset) / (@reach * @reach)
  if fade <= 0.0 { return Vector {} }
  (distance, outward) = @travel(offset)
  angle = @wavenumber * distance - @angle
  from_crests = outward * (fade * @wavenumber * angle.cos())
  from_fading = offset * (-4.0 * angle.sin() / (@reach * @reach))
  (from_crests + from_fading) * (@amplitude * fade)
}

// The water's slope at every whole centimeter, row by row.
pub fn slopes(scene: Scene, frame: u16) -> List<Vector> {
  claim result.size == scene.shape.width * scene.shape.height
  claim if scene.is_calm() {
    every slope in result { identical(slope, Vector {}) }
  }

  add_waves(scene, phases(scene, frame))
}

// Time reaches the water through these alone, so the water repeats whenever they do.
fn phases(scene: Scene, frame: u16) -> List<Int> {
  scene.ripples.map(ripple => rhythm.phase(ripple.tempo, scene.pace, scene.seconds, frame))
}

pub proof fn water_repeats(scene: Scene, frame: u16, later: u16) {
  require later == frame + rhythm.frame_count(scene.seconds)
  claim identical(slopes(scene, later), slopes(scene, frame))

  prove every ripple in scene.ripples {
    rhythm.phase(ripple.tempo, scene.pace, scene.seconds, later)
      == rhythm.phase(ripple.tempo, scene.pace, scene.seconds, frame)
  } by {
    // This is where a whole count of cycles is needed.
    rhythm.phase_repeats(ripple.tempo, scene.pace, scene.seconds, frame, later)
  }
}

fn add_waves(scene: Scene, wave_phases: [Int]) -> List<Vector> {
  var total = List.filled(scene.shape.width * scene.shape.height, Vector {})
  for at, ripple in scene.ripples {
    if ripple.is_on {
      add_wave(edit total, scene.shape, ripple, Wave(ripple, scene.seconds, wave_phases[at]))
    }
  }

  total
}

fn add_wave(edit total: [Vector], shape: Shape, ripple: Ripple, wave: Wave) {
  (width, height) = (shape.width, shape.height)
  source = Vector { x: F64(ripple.x * width) / 1000.0, y: F64(ripple.y * height) / 1000.0 }
  (column, row) = (ripple.x * width / 1000, ripple.y * height / 1000)
  for y in row - ripple.reach..=row + ripple.reach {
    start = y.floor_mod(height) * width
    for x in column - ripple.reach..=column + ripple.reach {
      offset = Vector { x: F64(x) - source.x, y: F64(y) - source.y }
      total[start + x.floor_mod(width)] += wave.slope(offset)
    }
  }
}
