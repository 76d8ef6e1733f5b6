// Adding and moving the sources of ripples.
import widgets/toasts
import ./pool/scene { Place, Ripple, most_ripples }
import ./pool/vector { Vector }
import ./selection { edit_ripple }
import ./studio

pub live is_full = studio.scene.ripples.size == most_ripples

fn place(thousandths: F64) -> Place { thousandths.round().to_int_clamped(0, 1000) }

pub fn add_at(event: PointerEvent) {
  add(place(1000.0 * event.x / event.width), place(1000.0 * event.y / event.height))
}

pub fn add_anywhere() { add(100 + Random.below(800), 100 + Random.below(800)) }

fn add(x: Place, y: Place) {
  if @is_full {
    return toasts.show("A pool holds {most_ripples} ripples. Remove one to add another.")
  }

  // Waves of unlike lengths make the best nets, and on real water the short ones beat faster.
  wavelength = 12 + Random.below(18)
  ripple = Ripple { x, y, wavelength, tempo: 32 - wavelength * 2 / 3, strength: 60 }
  studio.change(scene => scene.ripples.push(ripple))
  selection.choose_newest(:ripples)
}

pub fn change_chosen(make_change: fn(edit Ripple)) {
  studio.change(scene => edit_ripple(edit scene, make_change))
}

// Moves the chosen ripple by percent of the picture. Each repeat of a held key is a step of its
// own.
pub fn nudge(right: Int, down: Int) {
  change_chosen(ripple => {
    ripple.x = (ripple.x + 10 * right).clamp(0, 1000)
    ripple.y = (ripple.y + 10 * down).clamp(0, 1000)
  })
}

// Puts the chosen ripple this far from where it was held, to the nearest thousandth of the picture.
// Both vectors are in pixels.
pub fn follow_pointer(held: Ripple, moved: Vector, picture: Vector) {
  studio.adjust(scene => edit_ripple(edit scene, ripple => {
    ripple.x = place(F64(held.x) + 1000.0 * moved.x / picture.x)
    ripple.y = place(F64(held.y) + 1000.0 * moved.y / picture.y)
  }))
}
