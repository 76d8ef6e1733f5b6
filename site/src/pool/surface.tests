// A plain model of the water's height, which adds up every copy of each source in a plane that's
// paved with pools.
fn plain_height(scene: Scene, frame: Int, x: F64, y: F64) -> F64 {
  var height = 0.0
  for ripple in scene.ripples.filter(each => each.is_on) {
    turns = F64(plain_cycles(scene, ripple) * frame) / F64(30 * scene.seconds)
    for across in -2..=2 {
      for down in -2..=2 {
        dx = x - (F64(ripple.x) / 1000.0 + F64(across)) * F64(scene.shape.width)
        dy = y - (F64(ripple.y) / 1000.0 + F64(down)) * F64(scene.shape.height)
        height += plain_wave(ripple, turns, dx, dy)
      }
    }
  }

  height
}

// Tries each allowed count, slowest first, against the ripple's rhythm times the pace.
fn plain_cycles(scene: Scene, ripple: Ripple) -> Int {
  asked = F64(ripple.tempo * scene.pace * scene.seconds) / (100.0 * 60.0)
  var nearest = 1
  for count in 1..=scene.seconds * 3 / 2 {
    if (F64(count) - asked).abs() < (F64(nearest) - asked).abs() { nearest = count }
  }

  nearest
}

fn plain_wave(ripple: Ripple, turns: F64, dx: F64, dy: F64) -> F64 {
  radian = F64(ripple.wavelength) / tau
  heading = F64(ripple.heading).to_radians()
  distance = match ripple.kind {
    :rings => dx.hypot(dy).hypot(radian)
    :swell => dx * heading.sin() - dy * heading.cos()
  }

  fade = max(0.0, 1.0 - (dx.hypot(dy) / F64(ripple.reach)).powi(2))
  0.0005 * F64(ripple.strength) * (radian * fade).powi(2) * (distance / radian - tau * turns).sin()
}

test "the slopes are those of the waves' summed heights" (scene: Scene, frame: u16, spot: u16) {
  found = slopes(scene, frame)
  at = Int(spot) % found.size
  (x, y) = (F64(at % scene.shape.width), F64(at / scene.shape.width))
  step = 0.0001
  across = plain_height(scene, frame, x + step, y) - plain_height(scene, frame, x - step, y)
  down = plain_height(scene, frame, x, y + step) - plain_height(scene, frame, x, y - step)
  expect (found[at].x - across / (2.0 * step)).abs() < 0.00001
  expect (found[at].y - down / (2.0 * step)).abs() < 0.00001
}

test "the water moves, and after one loop it's exactly as it began" {
  ripples: List<Ripple> = [
    Ripple { x: 100, y: 900, tempo: 23 },
    Ripple { x: 700, y: 300, kind: :swell, tempo: 58 },
  ]
  scene = Scene { ripples, seconds: 7 }
  expect slopes(scene, 210) == slopes(scene, 0)
  expect slopes(scene, 209) != slopes(scene, 0)
}
