// A pointer's hold on something that it can drag, which lasts for one of the studio's gestures.
import ./pool/vector { Vector }
import ./studio { Gesture }

// A press that strays less than this many pixels is only a click.
const drag_threshold = 4.0

// `held` is the thing as it was when it was pressed.
pub type Grip<T> {
  pub readonly held: T,
  pointer: Int,
  gesture: Gesture,
  pressed_at: Vector,
  has_moved: Bool = false,
}

fn position(event: PointerEvent) -> Vector { Vector { x: event.client_x, y: event.client_y } }

// Ends any gesture that's under way, and begins another.
pub fn take_hold<T: Owned>(take held: T, event: PointerEvent) -> Grip<T> {
  Grip { held, pointer: event.id, gesture: studio.begin_gesture(), pressed_at: position(event) }
}

fn Grip.follows(self, event: PointerEvent) -> Bool {
  @pointer == event.id and @gesture.is_under_way()
}

// How many pixels it has been dragged, or none if this event isn't a drag of it.
pub fn Grip.pull(edit self, event: PointerEvent) -> Vector? {
  if not @follows(event) { return none }
  moved = position(event) - @pressed_at
  if moved.x.hypot(moved.y) >= drag_threshold { @has_moved = true }
  if @has_moved { moved } else { none }
}

pub fn Grip.release(self, event: PointerEvent) {
  if @follows(event) { studio.commit() }
}

pub fn Grip.cancel(self, event: PointerEvent) {
  if @follows(event) { studio.revert() }
}
