// Takes the nets of light out of the patches, without making or losing any light.
//
// A pixel gets plain sunlight for the share of it that's still, and the nets' light for the rest.
// The nets seldom have just the amount of light in a patch that calm water has, so all that remain
// are made a little brighter or dimmer together. Left in the soft edge, it would show as a rim.
import ./floor { Floor, sunlight, suns, wrap }
import ./footprint { Share, whole }
import ./refraction { Shifts }

// `nets` is the light as it would fall with no patches, and `gain` is what that's multiplied by.
pub data Stilling { nets: Floor, stillness: List<List<Share>>, gain: F64 }

inline fn plain_part(stillness: Share) -> Int { sunlight / whole * Int(stillness) }

// Total darkness counts for a trace, so that any pixel which isn't still has some light to scale.
inline fn moving_part(light: Int, stillness: Share) -> Int {
  max(1, light / whole) * (whole - Int(stillness))
}

pub fn still(take nets: Floor, take stillness: List<List<Share>>) -> (Floor, Stilling) {
  var floor = Floor.dark(nets.width, nets.rows.size)
  var owed = 0, moving = 0, freest = (0, 0), least: Share = whole
  for y, row in stillness {
    lights = nets.rows[y]
    for x, share in row {
      if share > 0 { floor.add(x, y, plain_part(share)) }
      owed += sunlight - plain_part(share)
      moving += moving_part(lights[x], share)
      if share < least { (freest, least) = ((x, y), share) }
    }
  }

  gain = F64(owed) / F64(max(1, moving))
  for y, row in stillness {
    lights = nets.rows[y]
    for x, share in row {
      if share == whole { continue }
      given = (F64(moving_part(lights[x], share)) * gain).to_int_clamped(0, owed)
      floor.add(x, y, given)
      owed -= given
    }
  }

  // The pixel that's least still gets what the rounding left over.
  floor.add(freest.0, freest.1, owed)
  (floor, Stilling { nets, stillness, gain })
}

// Row `y` in suns, for a color whose light lands to one side. It's stilled where it lands, so no
// fringe gets into a patch, and no patch's calm comes round the picture's edge with it.
pub fn Stilling.fringe(self, y: Int, right: Int, below: Int) -> List<F64> {
  (lights, shares) = (@nets.rows[wrap(y + below, @nets.rows.size)], @stillness[y])
  List.filled_by(@nets.width, x => {
    if shares[x] == whole { return 1.0 }
    plain = F64(shares[x]) / F64(whole)
    plain + (1.0 - plain) * @gain * suns(lights[wrap(x + right, @nets.width)])
  })
}

pub fn Stilling.steady(self, y: Int, edit shifts: Shifts) {
  for x, share in @stillness[y] {
    if share == 0 { continue }
    shifts.across[x] = shifts.across[x] * (whole - Int(share)) / whole
    shifts.down[x] = shifts.down[x] * (whole - Int(share)) / whole
  }
}
