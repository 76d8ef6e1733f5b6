// Takes the nets of light out of the patches, without making or losing any light.
//
// A pixel gets plain sunlight for the share of it that's still, and the nets' light for the rest.
// The nets seldom have just the amount of light in a patch that calm water has, so all that remain
// are made a little brighter or dimmer together. Left in the soft edge, it would show as a rim.
import ./floor { Floor, sunlight, suns, wrap }
import ./footprint { Share, whole }
import ./refraction { Shifts }

// `nets` is the light as it would fall with no patches, and `gain` is what that's multiplied by.
pub data Stilling { nets: Floor, stillness: List<List<Share>>, gain: F64 }

pub spec fn Stilling.is_still_at(self, x: Int, y: Int) -> Bool {
  0 <= y < @stillness.size
    and 0 <= x < min(@nets.width, @stillness[y].size)
    and @stillness[y][x] == whole
}

inline fn plain_part(stillness: Share) -> Int { sunlight / whole * Int(stillness) }

// Total darkness counts for a trace, so that any pixel which isn't still has some light to scale.
inline fn moving_part(light: Int, stillness: Share) -> Int {
  max(1, light / whole) * (whole - Int(stillness))
}

pub spec fn is_plain_where_still(floor: Floor, stillness: [List<Share>]) -> Bool {
  every y, row in stillness {
    every x, share in row {
      if share == whole { floor.rows[y][x] == sunlight }
    }
  }
}

spec fn has_plain_parts_before(floor: Floor, stillness: [List<Share>], x: Int, y: Int) -> Bool {
  every j, row in floor.rows {
    every i, light in row {
      light == if j < y or (j == y and i < x) { plain_part(stillness[j][i]) } else { 0 }
    }
  }
}

pub fn still(take nets: Floor, take stillness: List<List<Share>>) -> (Floor, Stilling) {
  require nets.width > 0 and stillness.size == nets.rows.size > 0
  require every row in stillness { row.size == nets.width }
  spec stilled = result.0
  claim stilled.width == nets.width and stilled.rows.size == nets.rows.size
  claim stilled.total() == stilled.width * stilled.rows.size * sunlight
  claim is_plain_where_still(stilled, stillness)
  claim identical(result.1.stillness, stillness) and result.1.nets.width == nets.width

  var floor = Floor.dark(nets.width, nets.rows.size)
  var owed = 0, moving = 0, freest = (0, 0), least: Share = whole
  for y, row in stillness {
    invariant floor.total() + owed == y * nets.width * sunlight
    invariant has_plain_parts_before(floor, stillness, 0, y)
    invariant owed == 0 or least < whole
    invariant least == whole or stillness[freest.1][freest.0] == least

    lights = nets.rows[y]
    for x, share in row {
      invariant floor.total() + owed == (y * nets.width + x) * sunlight
      invariant has_plain_parts_before(floor, stillness, x, y)
      invariant owed == 0 or least < whole
      invariant least == whole or stillness[freest.1][freest.0] == least

      if share > 0 { floor.add(x, y, plain_part(share)) }
      owed += sunlight - plain_part(share)
      moving += moving_part(lights[x], share)
      if share < least { (freest, least) = ((x, y), share) }
    }
  }

  gain = F64(owed) / F64(max(1, moving))
  for y, row in stillness {
    invariant is_plain_where_still(floor, stillness)
    invariant floor.total() + owed == nets.rows.size * nets.width * sunlight
    invariant owed == 0 or least < whole

    lights = nets.rows[y]
    for x, share in row {
      invariant is_plain_where_still(floor, stillness)
      invariant floor.total() + owed == nets.rows.size * nets.width * sunlight
      invariant owed == 0 or least < whole

      if share == whole { continue }
      given = (F64(moving_part(lights[x], share)) * gain).to_int_clamped(0, owed)
      floor.add(x, y, given)
      owed -= given
    }
  }

  // The pixel that's least still gets what the rounding left over.
  floor.add(freest.0, freest.1, owed)
  (floor, Stilling { nets, stillness, gain })
}

// Row `y` in suns, for a color whose light lands to one side. It's stilled where it lands, so no
// fringe gets into a patch, and no patch's calm comes round the picture's edge with it.
pub fn Stilling.fringe(self, y: Int, right: Int, below: Int) -> List<F64> {
  claim every x in 0..@nets.width {
    if @is_still_at(x, y) { identical(result[x], 1.0) }
  }

  (lights, shares) = (@nets.rows[wrap(y + below, @nets.rows.size)], @stillness[y])
  List.filled_by(@nets.width, x => {
    if shares[x] == whole { return 1.0 }
    plain = F64(shares[x]) / F64(whole)
    plain + (1.0 - plain) * @gain * suns(lights[wrap(x + right, @nets.width)])
  })
}

pub fn Stilling.steady(self, y: Int, edit shifts: Shifts) {
  require @stillness[y].size <= min(shifts.across.size, shifts.down.size)
  claim every x, share in @stillness[y] {
    if share == whole { shifts.across[x] == 0 and shifts.down[x] == 0 }
  }

  for x, share in @stillness[y] {
    if share == 0 { continue }
    shifts.across[x] = shifts.across[x] * (whole - Int(share)) / whole
    shifts.down[x] = shifts.down[x] * (whole - Int(share)) / whole
  }
}
