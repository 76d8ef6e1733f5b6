// Chooses how finely to draw the moving picture, so that this device can keep up with it.
import ./pool/field { Zoom }

const coarsest = 3
const finest = 12

// `cost` is a running average of what a frame would take at a zoom of 1, in milliseconds.
pub type Fineness { pub readonly zoom: Zoom, cost: F64, budget: F64 }

// `budget` is how many milliseconds a frame may take.
pub fn Fineness.new(budget: F64) -> Fineness { Fineness { zoom: 5, cost: budget / 30.0, budget } }

pub fn Fineness.record(edit self, zoom: Zoom, milliseconds: F64) {
  // One slow frame, as when a worker has to start, says little about the next.
  cost = min(milliseconds / F64(zoom * zoom), 2.0 * @cost + 0.1)
  @cost += (cost - @cost) / 20.0

  // Going finer needs time to spare, or the zoom would flip back and forth.
  if @zoom > coarsest and @estimate(@zoom) > @budget {
    @zoom -= 1
  } else if @zoom < finest and @estimate(@zoom + 1) < 0.8 * @budget {
    @zoom += 1
  }
}

fn Fineness.estimate(self, zoom: Int) -> F64 { @cost * F64(zoom * zoom) }

test "the zoom settles at what the device can afford" {
  (cost, expected) = each((0.1, 12), (1.1, 8), (5.0, 4), (50.0, 3))
  var fineness = Fineness(100.0)
  for _ in 0..200 {
    fineness.record(fineness.zoom, cost * F64(fineness.zoom * fineness.zoom))
  }

  expect fineness.zoom == expected
  fineness.record(fineness.zoom, 5000.0)
  expect fineness.zoom == expected
}
