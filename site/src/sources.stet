// Adding, choosing, moving and removing the sources of ripples.
import widgets/toasts
import ./pool/scene { Place, Ripple, Scene, most_ripples }
import ./pool/vector { Vector }
import ./studio

// A press that strays less than this many pixels is only a click.
const drag_threshold = 4.0

// A ripple that a pointer is holding, with where the two of them were when it was pressed.
data Grip {
  pointer: Int,
  gesture: Int,
  pressed_at: Vector,
  ripple: Ripple,
  has_moved: Bool = false,
}

var last_chosen = 0
var grip: Grip? = none

// The chosen ripple's position in the scene. It's 0 if there are none.
pub live chosen = max(0, min(@last_chosen, studio.scene.ripples.size - 1))
pub live is_full = studio.scene.ripples.size == most_ripples

pub fn choose(index: Int) {
  if index != @chosen { studio.commit() }
  @last_chosen = index
}

fn place(thousandths: F64) -> Place { thousandths.round().to_int_clamped(0, 1000) }

pub fn add_at(event: PointerEvent) {
  add(place(1000.0 * event.x / event.width), place(1000.0 * event.y / event.height))
}

pub fn add_anywhere() { add(100 + Random.below(800), 100 + Random.below(800)) }

fn add(x: Place, y: Place) {
  if @is_full {
    return toasts.show("A pool holds {most_ripples} ripples. Remove one to add another.")
  }

  // Waves of unlike lengths make the best nets, and on real water the short ones beat faster.
  wavelength = 12 + Random.below(18)
  ripple = Ripple { x, y, wavelength, tempo: 32 - wavelength * 2 / 3, strength: 60 }
  studio.change(scene => scene.ripples.push(ripple))
  @last_chosen = studio.scene.ripples.size - 1
}

pub fn remove_chosen() {
  index = @chosen
  studio.change(scene => if index < scene.ripples.size { _ = scene.ripples.remove(index) })
}

pub fn adjust_chosen(make_change: fn(edit Ripple)) {
  index = @chosen
  studio.adjust(scene => if index < scene.ripples.size { make_change(edit scene.ripples[index]) })
}

pub fn change_chosen(make_change: fn(edit Ripple)) {
  studio.commit()
  adjust_chosen(make_change)
  studio.commit()
}

// Moves the chosen ripple by thousandths of the picture.
pub fn nudge(right: Int, down: Int) {
  change_chosen(ripple => {
    ripple.x = (ripple.x + right).clamp(0, 1000)
    ripple.y = (ripple.y + down).clamp(0, 1000)
  })
}

fn position(event: PointerEvent) -> Vector { Vector { x: event.client_x, y: event.client_y } }

pub fn grab(index: Int, event: PointerEvent) {
  if event.button != 0 { return }
  ripple = studio.scene.ripples.get(index) else return
  studio.commit()
  @last_chosen = index
  @grip = Grip { pointer: event.id, gesture: studio.gesture, pressed_at: position(event), ripple }
}

fn grip_of(event: PointerEvent) -> Grip? {
  held = try @grip
  if held.pointer == event.id and held.gesture == studio.gesture { held } else { none }
}

// Makes a change that leaves the ripples alone, as a step of its own. Whoever is holding one can
// go on to drag it.
pub fn change_under_grip(make_change: fn(edit Scene)) {
  was_held = @grip?.gesture == studio.gesture
  studio.change(make_change)
  if was_held and edit @grip is some(held) { held.gesture = studio.gesture }
}

// The event's size has to be the picture's.
pub fn drag(event: PointerEvent) {
  held = grip_of(event) else return
  moved = position(event) - held.pressed_at
  if not held.has_moved and moved.x.hypot(moved.y) < drag_threshold { return }
  @grip = Grip { ..held, has_moved: true }
  adjust_chosen(ripple => {
    ripple.x = place(F64(held.ripple.x) + 1000.0 * moved.x / event.width)
    ripple.y = place(F64(held.ripple.y) + 1000.0 * moved.y / event.height)
  })
}

pub fn release(event: PointerEvent) {
  if grip_of(event) is not none { studio.commit() }
}

pub fn cancel_drag(event: PointerEvent) {
  if grip_of(event) is not none { studio.revert() }
}
