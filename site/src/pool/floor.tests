test "a patch's light is shared by area, round the edges too" {
  var floor = Floor.dark(3, 2)
  floor.shine(Span { start: -64, end: 192 }, Span { start: 384, end: 640 })
  eighth = sunlight / 8
  for row in floor.rows { expect row == [3 * eighth, 0, eighth] }
}
