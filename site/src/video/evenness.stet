// Judges whether a video keeps its detail evenly all round the loop.

// A change of a tenth is a snap. This many hundredths leaves room for measuring only some rows.
const most_change = 9

// The sum of the differences in red, green and blue between each pixel and the one on its left.
pub fn detail(pixels: [u8], width: Size) -> Size {
  require width > 0

  var total = 0
  for row in pixels.chunks(4 * width) {
    for at in 4..row.size {
      if at % 4 != 3 { total += (Int(row[at]) - Int(row[at - 4])).abs() }
    }
  }

  total
}

spec fn is_within_a_tenth(one: Int, other: Int) -> Bool {
  10 * (max(one, other) - min(one, other)) <= max(one, other)
}

// Whether a loop whose frames have these details plays without a snap, even as it starts over.
pub fn is_seamless(played: [Size]) -> Bool {
  claim if result and not played.is_empty() {
    is_within_a_tenth(played[played.size - 1], played[0])
      and (every at in 1..played.size { is_within_a_tenth(played[at - 1], played[at]) })
  }

  is_steady(played) and (played.is_empty() or is_near(played[played.size - 1], played[0]))
}

// The same for the start of a loop.
pub fn is_steady(played: [Size]) -> Bool {
  claim if result {
    every at in 1..played.size { is_within_a_tenth(played[at - 1], played[at]) }
  }

  for at in 1..played.size {
    if not is_near(played[at - 1], played[at]) { return false }
  }

  true
}

fn is_near(one: Size, other: Size) -> Bool {
  100 * (max(one, other) - min(one, other)) <= most_change * max(one, other)
}

// Whether some frame has kept a tenth less of the detail that it was drawn with than the first has.
// Tiles can smear away too slowly to snap.
pub fn has_faded(drawn: [Size], played: [Size]) -> Bool {
  require played.size <= drawn.size

  for at, kept in played {
    if F64(kept) * F64(drawn[0]) < 0.9 * F64(played[0]) * F64(drawn[at]) { return true }
  }

  false
}
