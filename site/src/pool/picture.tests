import ./presets { Preset }
import ./scene { Shape }

test "a picture has its shape's size, and calm water meters as even" (shape: Shape) {
  picture = render(Scene { shape }, 0, 1)
  expect (picture.width, picture.height) == (shape.width, shape.height)
  expect picture.pixels.size == 4 * shape.width * shape.height
  expect picture.meter == Meter { darkest: 1.0, average: 1.0, brightest: 1.0 }
}

test "the frame after the last is the first, byte for byte" (scene: Scene) {
  expect render(scene, u16(30 * scene.seconds), 1) == render(scene, 0, 1)
}

fn difference(scene: Scene, frame: Int, other: Int) -> Int {
  (first, second) = (render(scene, u16(frame), 1).pixels, render(scene, u16(other), 1).pixels)
  var total = 0
  for at, byte in first { total += (Int(byte) - Int(second[at])).abs() }
  total
}

test "the picture changes no more at the seam than in the middle of the loop" {
  scene = Preset.all[each(0..Preset.all.size)].scene()
  (seam, middle) = (difference(scene, 30 * scene.seconds - 1, 0), difference(scene, 70, 71))
  expect middle * 3 < seam * 4 and seam * 3 < middle * 4
}

test "the picture is bright just where the light gathers" {
  scene = Preset.lagoon.scene()
  picture = render(scene, 40, 2)
  levels = caustics.light(scene, 40, 2).floor.rows.flat_map(row => row.map(light => suns(light)))
  expect picture.meter.darkest == levels.min() and picture.meter.brightest == levels.max()
  expect picture.meter.darkest < 0.3 and picture.meter.brightest > 6.0
  for at, level in levels {
    if level > 6.0 { expect picture.pixels[at * 4 + 1] > 225 }

    // The palest thing here is the grout, which comes to 152 in that much light.
    if level < 0.3 { expect picture.pixels[at * 4 + 1] <= 152 }
  }
}
