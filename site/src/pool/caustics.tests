import ./scene { Depth, Ripple }

// One swell under an overhead sun. At the first frame it has a crest 4 cm to the right of the
// middle, which is at (80, 45), and a trough 4 cm to the left.
fn one_swell(depth: Depth) -> Scene {
  swell = Ripple { x: 500, y: 500, kind: :swell, heading: 90, wavelength: 16, reach: 60, tempo: 5 }
  Scene { ripples: [swell], depth, sun_height: 90, seconds: 12 }
}

fn brightness(scene: Scene, frame: u16, x: Int, y: Int) -> F64 {
  F64(light(scene, frame, 4).floor.rows[y * 4][x * 4]) / F64(sunlight)
}

test "a crest and a trough are lenses of the power that optics gives them" {
  // The curvature is 0.025 and water bends light by a quarter of the slope, so the focal length is
  // 160 cm. Halfway there, a beam is half or one and a half times as wide as it was.
  expect (brightness(one_swell(80), 0, 84, 45) - 2.0).abs() < 0.1
  expect (brightness(one_swell(80), 0, 76, 45) - 1.0 / 1.5).abs() < 0.02

  // At the focus a ray from x lands at x - 0.975 sin(kx) / k, since the mesh's spline flattens a
  // wave of this length by 2.5%. So 5.27 cm of light fall on the middle 1 cm.
  line = light(one_swell(160), 0, 8).floor.rows[360][668..676].sum()
  expect (F64(line) / F64(8 * sunlight) - 5.27).abs() < 0.15
}

test "a swell that heads down the picture focuses just as one that heads across it" {
  across = one_swell(each(80, 160, 240))
  down = Scene { ..across, ripples: [Ripple { ..across.ripples[0], heading: 180 }] }
  (row, rows) = (light(across, 0, 4).floor.rows[180], light(down, 0, 4).floor.rows)

  // Softening goes row by row, so it blurs a sharp edge a little differently each way. The running
  // totals show where the light is without depending on that.
  for step in -28..=32 by 4 {
    from_across = row[288..320 + step].sum()
    from_down = rows[148..180 + step].sum(each => each[320])
    expect (F64(from_down) / F64(from_across) - 1.0).abs() < 0.01
  }
}

// Unsoftened, the light at a ribbon's edge is eleven times that of the next pixel.
test "the ribbons of light beyond the focus have soft edges" {
  row = light(one_swell(300), 0, 4).floor.rows[180]
  for x in 1..row.size { expect max(row[x - 1], row[x]) < 5 * min(row[x - 1], row[x]) }
}

test "the bright line travels along the swell's heading" {
  expect brightness(one_swell(80), 90, 88, 45) > 1.8
  expect brightness(one_swell(80), 90, 80, 45) < 0.7
}

test "the beams light the floor as a great many single rays would" {
  ripples: List<Ripple> = [
    Ripple { x: 30, y: 200, strength: 70 },
    Ripple { x: 600, y: 950, kind: :swell, wavelength: 33, strength: 70 },
  ]
  Lighting { mesh, floor, .. } = light(Scene { ripples, depth: 150 }, 17, 4)

  // Both are added up in squares of 5 cm, as multiples of the sun's light.
  var beams = List.filled(32 * 18, 0.0), rays = List.filled(32 * 18, 0.0)
  for y, row in floor.rows {
    for x, level in row {
      beams[y / 20 * 32 + x / 20] += F64(level) / F64(sunlight * 400)
    }
  }

  for y in 0..900 {
    (across, down) = (mesh.across.row(y, 10), mesh.down.row(y, 10))
    for x in 0..1600 {
      column = (x * 256 + across[x]).floor_div(50 * 256).floor_mod(32)
      row = (y * 256 + down[x]).floor_div(50 * 256).floor_mod(18)
      rays[row * 32 + column] += 1.0 / 2500.0
    }
  }

  expect rays.any(level => level > 3.0)
  for at, level in rays { expect (beams[at] / level - 1.0).abs() < 0.2 }
}

test "no light is made or lost, and calm water lights the floor evenly" (scene: Scene, frame: u16) {
  rows = light(scene, frame, 1).floor.rows
  expect rows.sum(row => row.sum()) == scene.shape.width * scene.shape.height * sunlight
  is_even = rows.all(row => row.all(level => level == sunlight))
  bare = light(Scene { ..scene, patches: [] }, frame, 1).floor.rows
  expect bare.sum(row => row.sum()) == scene.shape.width * scene.shape.height * sunlight
  expect bare.all(row => row.all(level => level == sunlight)) == scene.is_calm()
  if scene.is_calm() { expect is_even }
}
