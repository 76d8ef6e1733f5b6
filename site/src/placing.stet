// Adding, choosing, moving, resizing and removing the quiet patches.
import ./grip { Grip, take_hold }
import ./pool/patch { Handle, Patch, Spot, most_patches }
import ./pool/readability
import ./pool/scene { Scene }
import ./saving { Format }
import ./studio

const still_zooms = Format.still.resolutions().map(size => size.zoom)

var last_chosen = 0
var hold: Grip<(Patch, Handle)>? = none
var is_nudging = false

// The chosen patch's position in the scene. It's 0 if there are none.
pub live chosen = max(0, min(@last_chosen, studio.scene.patches.size - 1))
pub live is_full = studio.scene.patches.size == most_patches

// White text's contrast on the chosen patch, in tenths, in whichever still is worst for it.
pub live contrast: Int? = if studio.scene.patches.is_empty() {
  none
} else {
  readability.contrast(studio.scene, @chosen, still_zooms)
}

pub fn choose(index: Int) {
  if index != @chosen { studio.commit() }
  @last_chosen = index
}

pub fn add(spot: Spot) {
  if @is_full { return }
  studio.change(scene => scene.patches.push(spot.patch))
  @last_chosen = studio.scene.patches.size - 1
}

pub fn remove_chosen() {
  index = @chosen
  studio.change(scene => if index < scene.patches.size { _ = scene.patches.remove(index) })
}

pub fn edit_chosen(edit scene: Scene, make_change: fn(edit Patch)) {
  if @chosen < scene.patches.size { make_change(edit scene.patches[@chosen]) }
}

fn adjust_chosen(make_change: fn(edit Patch)) {
  studio.adjust(scene => edit_chosen(edit scene, make_change))
}

pub fn make_readable() {
  if studio.scene.patches.is_empty() { return }
  darkening = readability.least_darkening(studio.scene, @chosen, still_zooms)
  studio.commit()
  adjust_chosen(patch => patch.darkening = darkening)
  studio.commit()
}

// A key that's held down is one gesture, which `end_nudge` ends.
pub fn nudge(handle: Handle, right: Int, down: Int) {
  if not @is_nudging { studio.commit() }
  @is_nudging = true
  adjust_chosen(patch => patch = patch.pulled(handle, right, down))
}

pub fn end_nudge() {
  if @is_nudging { studio.commit() }
  @is_nudging = false
}

pub fn grab(index: Int, handle: Handle, event: PointerEvent) {
  if event.button != 0 { return }
  patch = studio.scene.patches.get(index) else return
  end_nudge()
  @hold = take_hold((patch, handle), event)
  @last_chosen = index
}

fn percent(pixels: F64, side: F64) -> Int { (100.0 * pixels / side).round().to_int_clamped() }

// The event's size has to be the picture's.
pub fn drag(event: PointerEvent) {
  var current = @hold else return
  moved = current.pull(event) else return
  (held, handle) = current.held
  pulled = held.pulled(handle, percent(moved.x, event.width), percent(moved.y, event.height))
  adjust_chosen(patch => patch = pulled)
  @hold = current
}

pub fn release(event: PointerEvent) {
  if @hold is some(hold) { hold.release(event) }
}

pub fn cancel_drag(event: PointerEvent) {
  if @hold is some(hold) { hold.cancel(event) }
}
