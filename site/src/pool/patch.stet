// A quiet patch is a rectangle where the floor lies as it does under calm water.
import json { Json }

pub const most_patches = 4
pub const shortest_side = 4

// These are in percent of the picture, so that a patch suits every shape.
pub type Start = Int where 0 <= it <= 100 - shortest_side
pub type Length = Int where shortest_side <= it <= 100

// How many centimeters it takes for the nets to come back, outside the rectangle.
pub type SoftEdge = Int where 5 <= it <= 40

// How much is taken from the floor's own color, in percent.
pub type Darkening = Int where 0 <= it <= 100

pub data Patch {
  left: Start,
  top: Start,
  width: Length,
  height: Length,
  edge: SoftEdge = 15,
  darkening: Darkening = 0,
} where left + width <= 100 and top + height <= 100

pub Patch is Json

pub type Patches = List<Patch> where it.size <= most_patches

// The places where a new patch can start.
pub table Spot | label: Str | patch: Patch {
  icons        | "Icons"    | Patch { left: 0, top: 0, width: 15, height: 100 }
  clock        | "Clock"    | Patch { left: 20, top: 10, width: 60, height: 20 }
  dock         | "Dock"     | Patch { left: 0, top: 88, width: 100, height: 12 }
}

// Whether the patch has the square that's one percent each way, and starts at this corner.
fn Patch.has_square(self, x: Int, y: Int) -> Bool {
  @left <= x < @left + @width and @top <= y < @top + @height
}

pub fn cover_everything(patches: [Patch]) -> Bool {
  for y in 0..100 {
    for x in 0..100 {
      if not patches.any(patch => patch.has_square(x, y)) { return false }
    }
  }

  true
}

// Which of a patch's two sides along one axis go with a handle.
pub type Sides = neither | first | last | both

pub table Handle | across: Sides | down: Sides {
  body           | :both         | :both
  north          | :neither      | :first
  south          | :neither      | :last
  west           | :first        | :neither
  east           | :last         | :neither
  northwest      | :first        | :first
  northeast      | :last         | :first
  southwest      | :first        | :last
  southeast      | :last         | :last
}

// Moves or resizes the patch by this many percent, or as far as the limits allow.
pub fn Patch.pulled(self, handle: Handle, right: Int, down: Int) -> Patch {
  claim result.edge == @edge and result.darkening == @darkening
  claim is_pulled(handle.across, right, (@left, @width), (result.left, result.width))
  claim is_pulled(handle.down, down, (@top, @height), (result.top, result.height))

  (left, width) = pull(handle.across, right, @left, @width)
  (top, height) = pull(handle.down, down, @top, @height)
  Patch { ..self, left, top, width, height }
}

fn pull(sides: Sides, distance: Int, start: Start, length: Length) -> (Start, Length) {
  (room_before, room_after, spare) = (start, 100 - start - length, length - shortest_side)
  match sides {
    :neither => (start, length)
    :first => {
      moved = distance.clamp(-room_before, spare)
      (start + moved, length - moved)
    }
    :last => (start, length + distance.clamp(-spare, room_after))
    :both => (start + distance.clamp(-room_before, room_after), length)
  }
}

// Whether a start and a length went toward where they were pulled, and stopped short only if one
// more percent would have broken a limit.
spec fn is_pulled(sides: Sides, distance: Int, from: (Int, Int), to: (Int, Int)) -> Bool {
  gone = match sides {
    :neither => distance
    :first | :both => to.0 - from.0
    :last => to.1 - from.1
  }

  to == shifted(sides, gone, from)
    and min(0, distance) <= gone <= max(0, distance)
    and (gone == distance or not fits(shifted(sides, gone + distance.clamp(-1, 1), from)))
}

spec fn shifted(sides: Sides, distance: Int, from: (Int, Int)) -> (Int, Int) {
  match sides {
    :neither => from
    :first => (from.0 + distance, from.1 - distance)
    :last => (from.0, from.1 + distance)
    :both => (from.0 + distance, from.1)
  }
}

spec fn fits(side: (Int, Int)) -> Bool { side.0 >= 0 and side.1 >= 4 and side.0 + side.1 <= 100 }
