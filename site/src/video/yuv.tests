test "the standard's color bars come out as it lists them" {
  (color, luma, blueness, redness): (List<u8>, u8, u8, u8) = each(
    ([255, 255, 255, 255], 235, 128, 128),
    ([255, 0, 0, 255], 63, 102, 240),
    ([0, 255, 0, 255], 173, 42, 26),
    ([0, 0, 255, 255], 32, 240, 118),
  )
  row = concat([color, color, [0; 8]])
  expect from_rgba(row + row, 4, 2)
    == [luma, luma, 16, 16, luma, luma, 16, 16, blueness, 128, redness, 128]
}

// BT.709's own formulas for one pixel's brightness, blueness and redness.
fn plain_levels(pixel: [u8]) -> [F64; 3] {
  (red, green, blue) = (F64(pixel[0]) / 255.0, F64(pixel[1]) / 255.0, F64(pixel[2]) / 255.0)
  luma = 0.2126 * red + 0.7152 * green + 0.0722 * blue
  [
    16.0 + 219.0 * luma,
    128.0 + 224.0 * (blue - luma) / 1.8556,
    128.0 + 224.0 * (red - luma) / 1.5748,
  ]
}

test "each level is in its place, and is the standard's to the nearest" (pixels: [u8; 96]) {
  planes = from_rgba(pixels, 6, 4)
  expect planes.size == 36
  for at in 0..24 {
    expect (F64(planes[at]) - plain_levels(pixels[at * 4..])[0]).abs() < 0.51
  }

  for square, corner in [0, 2, 4, 12, 14, 16] {
    for (plane, start) in [(1, 24), (2, 30)] {
      average = [0, 1, 6, 7].sum(step => plain_levels(pixels[(corner + step) * 4..])[plane]) / 4.0
      expect (F64(planes[start + square]) - average).abs() < 0.51
    }
  }
}
