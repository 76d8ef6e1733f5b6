test "a beam's light is shared by area, round the edges too" {
  var floor = Floor.dark(3, 2)
  floor.shine(Span { start: -64, end: 192 }, Span { start: 384, end: 640 })
  eighth = sunlight / 8
  for row in floor.rows { expect row == [3 * eighth, 0, eighth] }
}

test "softening spreads a bright pixel to all four sides, and leaves it the brightest" {
  var floor = Floor.dark(5, 5)
  floor.shine(Span { start: 512, end: 768 }, Span { start: 512, end: 768 })
  floor.soften()
  for (x, y) in [(1, 2), (3, 2), (2, 1), (2, 3)] { expect 0 < floor.rows[y][x] < floor.rows[2][2] }
}
