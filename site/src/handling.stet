// What the pointer and the keys do on a ripple's marker or a patch's outline. How far each one then
// moves, and in how many steps of Undo, is up to `sources` and `placing`.
import ./placing
import ./pool/patch { Handle, Patch }
import ./pool/scene { Ripple }
import ./pool/vector { Vector }
import ./selection { Layer }
import ./sources
import ./studio { Gesture }

// A press that strays less than this many pixels is only a click.
const drag_threshold = 4.0

// The thing as it was when it was pressed.
type Held = ripple(Ripple) | patch(Patch, Handle)

// A pointer's hold lasts for one of the studio's gestures, so there's only ever one.
data Grip {
  held: Held,
  pointer: Int,
  gesture: Gesture,
  pressed_at: Vector,
  has_moved: Bool = false,
}

var grip: Grip? = none

fn position(event: PointerEvent) -> Vector { Vector { x: event.client_x, y: event.client_y } }

fn is_holding(event: PointerEvent) -> Bool {
  @grip is some(grip) and grip.pointer == event.id and grip.gesture.is_under_way()
}

pub fn grab(layer: Layer, index: Int, event: PointerEvent, handle: Handle = :body) {
  if event.button != 0 { return }
  held: Held = match layer {
    :ripples => :ripple(studio.scene.ripples.get(index) else return)
    :patches => :patch(studio.scene.patches.get(index) else return, handle)
  }

  if layer == :patches { placing.end_nudge() }
  selection.choose(layer, index)
  @grip = Grip {
    held,
    pointer: event.id,
    gesture: studio.begin_gesture(),
    pressed_at: position(event),
  }
}

// The event's size has to be the picture's.
pub fn drag(event: PointerEvent) {
  if not is_holding(event) { return }
  current = @grip else return
  moved = position(event) - current.pressed_at
  if not current.has_moved and moved.x.hypot(moved.y) < drag_threshold { return }
  @grip = Grip { ..current, has_moved: true }
  picture = Vector { x: event.width, y: event.height }
  match current.held {
    :ripple(ripple) => sources.follow_pointer(ripple, moved, picture)
    :patch(patch, handle) => placing.follow_pointer(patch, handle, moved, picture)
  }
}

pub fn release(event: PointerEvent) {
  if is_holding(event) { studio.commit() }
}

pub fn cancel_drag(event: PointerEvent) {
  if is_holding(event) { studio.revert() }
}

pub fn press(layer: Layer, index: Int, event: KeyEvent) {
  selection.choose(layer, index)
  match event.key {
    "ArrowLeft" => nudge(layer, event, -1, 0)
    "ArrowRight" => nudge(layer, event, 1, 0)
    "ArrowUp" => nudge(layer, event, 0, -1)
    "ArrowDown" => nudge(layer, event, 0, 1)
    "Delete" | "Backspace" if not event.repeat => selection.remove(layer)
    "Escape" => return studio.revert()
    else => return
  }

  event.prevent_default()
}

// Shift resizes a patch, and means nothing to a ripple.
fn nudge(layer: Layer, event: KeyEvent, right: Int, down: Int) {
  match layer {
    :ripples => sources.nudge(right, down)
    :patches => placing.nudge(if event.shift { :southeast } else { :body }, right, down)
  }
}
