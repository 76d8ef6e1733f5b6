// A quiet patch is a rectangle where the floor lies as it does under calm water.
import json { Json }

pub const most_patches = 4
pub const shortest_side = 4

// These are in percent of the picture, so that a patch suits every shape.
pub type Start = Int where 0 <= it <= 100 - shortest_side
pub type Length = Int where shortest_side <= it <= 100

// How many centimeters it takes for the nets to come back, outside the rectangle.
pub type SoftEdge = Int where 5 <= it <= 40

// How much is taken from the floor's own color, in percent.
pub type Darkening = Int where 0 <= it <= 100

pub data Patch {
  left: Start,
  top: Start,
  width: Length,
  height: Length,
  edge: SoftEdge = 15,
  darkening: Darkening = 0,
} where left + width <= 100 and top + height <= 100

pub Patch is Json

pub type Patches = List<Patch> where it.size <= most_patches

// The places where a new patch can start.
pub table Spot | label: Str | patch: Patch {
  icons        | "Icons"    | Patch { left: 0, top: 0, width: 15, height: 100 }
  clock        | "Clock"    | Patch { left: 20, top: 10, width: 60, height: 20 }
  dock         | "Dock"     | Patch { left: 0, top: 88, width: 100, height: 12 }
}

// Whether the patch has the square that's one percent each way, and starts at this corner.
fn Patch.has_square(self, x: Int, y: Int) -> Bool {
  @left <= x < @left + @width and @top <= y < @top + @height
}

pub fn cover_everything(patches: [Patch]) -> Bool {
  for y in 0..100 {
    for x in 0..100 {
      if not patches.any(patch => patch.has_square(x, y)) { return false }
    }
  }

  true
}
