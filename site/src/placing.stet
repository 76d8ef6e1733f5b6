// Adding, moving, resizing and darkening the quiet patches.
import ./pool/patch { Handle, Patch, Spot, most_patches }
import ./pool/readability
import ./pool/vector { Vector }
import ./saving { Format }
import ./selection { edit_patch }
import ./studio

const still_zooms = Format.still.resolutions().map(size => size.zoom)

var is_nudging = false

pub live is_full = studio.scene.patches.size == most_patches

// White text's contrast on the chosen patch, in tenths, in whichever still is worst for it.
pub live contrast: Int? = if studio.scene.patches.is_empty() {
  none
} else {
  readability.contrast(studio.scene, selection.patch, still_zooms)
}

pub fn add(spot: Spot) {
  if @is_full { return }
  studio.change(scene => scene.patches.push(spot.patch))
  selection.choose_newest(:patches)
}

pub fn make_readable() {
  if studio.scene.patches.is_empty() { return }
  darkening = readability.least_darkening(studio.scene, selection.patch, still_zooms)
  studio.change(scene => edit_patch(edit scene, patch => patch.darkening = darkening))
}

// Pulls the chosen patch by percent of the picture. A key that's held down is one gesture, which
// `end_nudge` ends.
pub fn nudge(handle: Handle, right: Int, down: Int) {
  if not @is_nudging { studio.commit() }
  @is_nudging = true
  studio.adjust(scene => edit_patch(edit scene, patch => patch = patch.pulled(handle, right, down)))
}

pub fn end_nudge() {
  if @is_nudging { studio.commit() }
  @is_nudging = false
}

fn percent(pixels: F64, side: F64) -> Int { (100.0 * pixels / side).round().to_int_clamped() }

// Pulls the chosen patch this far from how it was held, to the nearest percent of the picture. Both
// vectors are in pixels.
pub fn follow_pointer(held: Patch, handle: Handle, moved: Vector, picture: Vector) {
  pulled = held.pulled(handle, percent(moved.x, picture.x), percent(moved.y, picture.y))
  studio.adjust(scene => edit_patch(edit scene, patch => patch = pulled))
}
