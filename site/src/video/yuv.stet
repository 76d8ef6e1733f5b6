// Converts a picture to the form that video has. Browsers would each do this in their own way, and
// the file has to say which way it was.

// Gives a plane of brightness, and then planes of blueness and redness at half the size each way.
// They use BT.709's matrix, in its limited range.
pub fn from_rgba(pixels: [u8], width: Size, height: Size) -> List<u8> {
  require width % 2 == 0, height % 2 == 0, pixels.size == 4 * width * height

  area = width * height
  var planes = List.filled(area * 3 / 2, u8(0)), square = 0
  for y in 0..height by 2 {
    for x in 0..width by 2 {
      corner = y * width + x
      var blueness = 0, redness = 0
      for at in [corner, corner + 1, corner + width, corner + width + 1] {
        (red, green, blue) = (Int(pixels[at * 4]), Int(pixels[at * 4 + 1]), Int(pixels[at * 4 + 2]))
        planes[at] = level(16, 11966 * red + 40254 * green + 4064 * blue)
        blueness += 28784 * blue - 6596 * red - 22188 * green
        redness += 28784 * red - 26145 * green - 2639 * blue
      }

      planes[area + square] = level(128, blueness / 4)
      planes[area + area / 4 + square] = level(128, redness / 4)
      square += 1
    }
  }

  planes
}

// `amount` is in 65,536ths of a level.
fn level(zero: Int, amount: Int) -> u8 { u8(zero + ((amount + 32768) >> 16)) }
