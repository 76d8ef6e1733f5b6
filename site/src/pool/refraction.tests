import ./scene { Depth, SunHeight }

// Snell's law as a textbook has it, by angles from the vertical, for a sun on the left.
fn plain_landing(sun_height: Int, slope: F64, depth: Int) -> F64 {
  tilt = slope.atan()
  incidence = F64(90 - sun_height).to_radians() - tilt
  F64(depth) * ((incidence.sin() / 1.335).asin() + tilt).tan()
}

fn centimeters(field: Field) -> F64 { F64(field.knots[0]) / 65536.0 }

test "light bends by Snell's law" (sun_height: SunHeight, depth: Depth, steepness: i8) {
  slope = F64(steepness) / 256.0
  expected = plain_landing(sun_height, slope, depth) - plain_landing(sun_height, 0.0, depth)

  from_left = bend(Scene { sun_height, depth, sun_direction: 270 }, [Vector { x: slope }])
  expect (centimeters(from_left.across) - expected).abs() < 0.001
  expect centimeters(from_left.down).abs() < 0.001

  from_top = bend(Scene { sun_height, depth, sun_direction: 0 }, [Vector { y: slope }])
  expect (centimeters(from_top.down) - expected).abs() < 0.001
  expect centimeters(from_top.across).abs() < 0.001
}

test "blue lands nearer to a slanting sun, and an overhead sun makes no fringe" {
  expect -0.6 < blue_fringe(Scene { sun_height: 30, sun_direction: 270, depth: 100 }).x < -0.5
  expect blue_fringe(Scene { sun_height: 90, sun_direction: 270 }).x.abs() < 0.000001
}
