// Takes the nets of light out of the patches, without making or losing any light.
//
// A pixel gets plain sunlight for the share of it that's still, and the nets' light for the rest.
// The nets seldom have just the amount of light in a patch that calm water has, so all that remain
// are made a little brighter or dimmer together. Left in the soft edge, it would show as a rim.
import ./floor { Floor, sunlight, wrap }
import ./footprint { Share, whole }
import ./refraction { Shifts }

// `nets` is the light as it would fall with no patches, and `gain` is what that's multiplied by.
pub data Stilling { nets: Floor, stillness: List<List<Share>>, gain: F64 }

inline fn plain_part(stillness: Share) -> Int { sunlight / whole * Int(stillness) }

// Total darkness counts for a trace, so that any pixel which isn't still has some light to scale.
inline fn moving_part(light: Int, stillness: Share) -> Int {
  max(1, light / whole) * (whole - Int(stillness))
}

inline fn scaled(light: Int, gain: F64) -> Int { (F64(light) * gain).to_int_clamped() }

pub fn still(take nets: Floor, take stillness: List<List<Share>>) -> (Floor, Stilling) {
  var floor = Floor.dark(nets.width, nets.rows.size)
  var owed = 0, moving = 0, freest = (0, 0), least: Share = whole
  for y, row in stillness {
    lights = nets.rows[y]
    for x, share in row {
      floor.add(x, y, plain_part(share))
      owed += sunlight - plain_part(share)
      moving += moving_part(lights[x], share)
      if share < least { (freest, least) = ((x, y), share) }
    }
  }

  gain = F64(owed) / F64(max(1, moving))
  for y, row in stillness {
    lights = nets.rows[y]
    for x, share in row {
      if share == whole { continue }
      given = scaled(moving_part(lights[x], share), gain).clamp(0, owed)
      floor.add(x, y, given)
      owed -= given
    }
  }

  // The pixel that's least still gets what the rounding left over.
  floor.add(freest.0, freest.1, owed)
  (floor, Stilling { nets, stillness, gain })
}

// Row `y` in the light of a color that lands to one side. It's stilled where it lands, so no
// fringe gets into a patch, and no patch's calm comes round the picture's edge with it.
pub fn Stilling.fringe(self, y: Int, right: Int, below: Int) -> List<Int> {
  (lights, shares) = (@nets.rows[wrap(y + below, @nets.rows.size)], @stillness[y])
  List.filled_by(@nets.width, x => {
    if shares[x] == whole { return sunlight }
    moving = moving_part(lights[wrap(x + right, @nets.width)], shares[x])
    plain_part(shares[x]) + scaled(moving, @gain)
  })
}

pub fn Stilling.steady(self, y: Int, edit shifts: Shifts) {
  for x, share in @stillness[y] {
    shifts.across[x] = shifts.across[x] * (whole - Int(share)) / whole
    shifts.down[x] = shifts.down[x] * (whole - Int(share)) / whole
  }
}
