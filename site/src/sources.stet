// Adding, choosing, moving and removing the sources of ripples.
import widgets/toasts
import ./grip { Grip, take_hold }
import ./pool/scene { Place, Ripple, Scene, most_ripples }
import ./studio

var last_chosen = 0
var hold: Grip<Ripple>? = none

// The chosen ripple's position in the scene. It's 0 if there are none.
pub live chosen = max(0, min(@last_chosen, studio.scene.ripples.size - 1))
pub live is_full = studio.scene.ripples.size == most_ripples

pub fn choose(index: Int) {
  if index != @chosen { studio.commit() }
  @last_chosen = index
}

fn place(thousandths: F64) -> Place { thousandths.round().to_int_clamped(0, 1000) }

pub fn add_at(event: PointerEvent) {
  add(place(1000.0 * event.x / event.width), place(1000.0 * event.y / event.height))
}

pub fn add_anywhere() { add(100 + Random.below(800), 100 + Random.below(800)) }

fn add(x: Place, y: Place) {
  if @is_full {
    return toasts.show("A pool holds {most_ripples} ripples. Remove one to add another.")
  }

  // Waves of unlike lengths make the best nets, and on real water the short ones beat faster.
  wavelength = 12 + Random.below(18)
  ripple = Ripple { x, y, wavelength, tempo: 32 - wavelength * 2 / 3, strength: 60 }
  studio.change(scene => scene.ripples.push(ripple))
  @last_chosen = studio.scene.ripples.size - 1
}

pub fn remove_chosen() {
  index = @chosen
  studio.change(scene => if index < scene.ripples.size { _ = scene.ripples.remove(index) })
}

pub fn edit_chosen(edit scene: Scene, make_change: fn(edit Ripple)) {
  if @chosen < scene.ripples.size { make_change(edit scene.ripples[@chosen]) }
}

fn adjust_chosen(make_change: fn(edit Ripple)) {
  studio.adjust(scene => edit_chosen(edit scene, make_change))
}

pub fn change_chosen(make_change: fn(edit Ripple)) {
  studio.commit()
  adjust_chosen(make_change)
  studio.commit()
}

// Moves the chosen ripple by thousandths of the picture.
pub fn nudge(right: Int, down: Int) {
  change_chosen(ripple => {
    ripple.x = (ripple.x + right).clamp(0, 1000)
    ripple.y = (ripple.y + down).clamp(0, 1000)
  })
}

pub fn grab(index: Int, event: PointerEvent) {
  if event.button != 0 { return }
  @hold = take_hold(studio.scene.ripples.get(index) else return, event)
  @last_chosen = index
}

// The event's size has to be the picture's.
pub fn drag(event: PointerEvent) {
  var current = @hold else return
  moved = current.pull(event) else return
  held = current.held
  @hold = current
  adjust_chosen(ripple => {
    ripple.x = place(F64(held.x) + 1000.0 * moved.x / event.width)
    ripple.y = place(F64(held.y) + 1000.0 * moved.y / event.height)
  })
}

pub fn release(event: PointerEvent) {
  if @hold is some(hold) { hold.release(event) }
}

pub fn cancel_drag(event: PointerEvent) {
  if @hold is some(hold) { hold.cancel(event) }
}
