import ./scene { Shape, TileSize }

// The colors along a line through the first row of tiles, at 20 pixels to a centimeter.
fn first_row(scene: Scene) -> List<Color> {
  tiling = Tiling(scene, 20)
  List.filled_by(
    scene.shape.width * 20,
    x => tiling.color_at(x * steps_per_pixel, 25 * steps_per_pixel),
  )
}

test "160 cm of floor has as many tiles as fit, each between lines of grout" {
  (tile_size, expected) = each((TileSize.mosaic, 64), (TileSize.small, 32), (TileSize.large, 16))
  scene = Scene { tile_size, glaze: :jade }
  is_grout = first_row(scene).map(color => color == Color.from_hex(scene.glaze.grout))
  var tiles = 0
  for x in 1..is_grout.size { tiles += Int(is_grout[x - 1] and not is_grout[x]) }
  expect tiles == expected
}

test "the lido's lane runs along the middle, whichever way up the picture is" {
  (shape, in_lane, beside) = each((Shape.wide, (5, 45), (85, 5)), (Shape.phone, (45, 5), (5, 105)))
  tiling = Tiling(Scene { shape, glaze: :lido, tile_size: :large }, 1)
  expect tiling.color_at(in_lane.0 * steps_per_pixel, in_lane.1 * steps_per_pixel).green < 0.2
  expect tiling.color_at(beside.0 * steps_per_pixel, beside.1 * steps_per_pixel).green > 0.7
}
