import ./scene { Shape, TileSize }

// The colors along a line through the first row of tiles, at 20 pixels to a centimeter.
fn first_row(scene: Scene) -> List<Color> {
  tiling = Tiling(scene, 20)
  List.filled_by(
    scene.shape.width * 20,
    x => tiling.color_at(x * steps_per_pixel, 25 * steps_per_pixel),
  )
}

test "160 cm of floor has as many tiles as fit, each between lines of grout" {
  (tile_size, expected) = each((TileSize.mosaic, 64), (TileSize.small, 32), (TileSize.large, 16))
  scene = Scene { tile_size, glaze: :jade }
  is_grout = first_row(scene).map(color => color == Color.from_hex(scene.glaze.grout))
  var tiles = 0
  for x in 1..is_grout.size { tiles += Int(is_grout[x - 1] and not is_grout[x]) }
  expect tiles == expected
}

test "the lido's lane runs along the middle, whichever way up the picture is" {
  (shape, in_lane, beside) = each((Shape.wide, (5, 45), (85, 5)), (Shape.phone, (45, 5), (5, 105)))
  tiling = Tiling(Scene { shape, glaze: :lido, tile_size: :large }, 1)
  expect tiling.color_at(in_lane.0 * steps_per_pixel, in_lane.1 * steps_per_pixel).green < 0.2
  expect tiling.color_at(beside.0 * steps_per_pixel, beside.1 * steps_per_pixel).green > 0.7
}

test "the lido has its lane on a laptop's screen too" {
  tiling = Tiling(Scene { shape: :laptop, glaze: :lido, tile_size: :large }, 1)
  expect tiling.color_at(5 * steps_per_pixel, 45 * steps_per_pixel).green < 0.2
}

test "every shape and size of tile has one lane, in the middle and 10 to 20 cm wide" {
  (shape, tile_size) =
    (Shape.all[each(0..Shape.all.size)], TileSize.all[each(0..TileSize.all.size)])
  tiling = Tiling(Scene { shape, tile_size, glaze: :lido }, 20)
  (side, breadth) = (tile_size.millimeters, 10 * min(shape.width, shape.height))

  // This goes across the pool by the middles of the tiles, at two pixels to a millimeter.
  is_dark = List.filled_by(breadth / side, tile => {
    (along, across) = (side * steps_per_pixel, (2 * tile + 1) * side * steps_per_pixel)
    (x, y) = if shape.width > shape.height { (along, across) } else { (across, along) }
    tiling.color_at(x, y).green < 0.2
  })

  expect is_dark[is_dark.size / 2] and is_dark == is_dark.reversed()
  expect 100 <= is_dark.count(it => it) * side <= 200
}

// The proof that a calm floor looks even takes the tiles' colors as it finds them.
test "every tile is a shade of its glaze, with plain grout above it and to its left" {
  scene = Scene { shape: Shape.all[each(0..4)], tile_size: TileSize.all[each(0..3)], glaze: :jade }
  (pale, deep) = (Color.from_hex(0x44c8a4), Color.from_hex(0x1c9c88))
  (tiling, side) = (Tiling(scene, 20), 2 * scene.tile_size.millimeters * steps_per_pixel)
  for y in 0..scene.shape.height * 20 * steps_per_pixel by side {
    for x in 0..scene.shape.width * 20 * steps_per_pixel by side {
      face = tiling.color_at(x + side / 2, y + side / 2)
      expect deep.red <= face.red <= pale.red and deep.green <= face.green <= pale.green
      expect deep.blue <= face.blue <= pale.blue
      expect tiling.color_at(x + side / 2, y) == Color.from_hex(0x28706a)
      expect tiling.color_at(x, y + side / 2) == Color.from_hex(0x28706a)
    }
  }
}
