fn field_of(centimeters: fn(Int, Int) -> Int) -> Field {
  knots = List.filled_by(8 * 6, at => centimeters(at % 8, at / 8) * units_per_centimeter)
  Field { width: 8, height: 6, knots }
}

test "a ramp is read back as a ramp, at every zoom" (zoom: Zoom, right: u8, down: u8) {
  (x, y) = (zoom + Int(right) % (4 * zoom), zoom + Int(down) % (3 * zoom))
  found = field_of((column, row) => column - 2 * row).row(y, zoom)[x]
  expect (found - (x - 2 * y) * steps_per_pixel).abs() <= 1
}

test "each edge joins the opposite one" (zoom: Zoom) {
  field = field_of((column, row) => (column * 7 + row * 3) % 5)
  expect field.row(6 * zoom, zoom) == field.row(0, zoom)
  expect field.row(1, zoom)[8 * zoom..] == field.row(1, zoom)[..zoom]
}
