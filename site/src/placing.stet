// Adding, choosing, moving, resizing and removing the quiet patches.
import ./pool/patch { Handle, Patch, Spot, most_patches }
import ./studio

var last_chosen = 0

// The chosen patch's position in the scene. It's 0 if there are none.
pub live chosen = max(0, min(@last_chosen, studio.scene.patches.size - 1))
pub live is_full = studio.scene.patches.size == most_patches

pub fn choose(index: Int) {
  if index != @chosen { studio.commit() }
  @last_chosen = index
}

pub fn add(spot: Spot) {
  if @is_full { return }
  studio.change(scene => scene.patches.push(spot.patch))
  @last_chosen = studio.scene.patches.size - 1
}

pub fn remove_chosen() {
  index = @chosen
  studio.change(scene => if index < scene.patches.size { _ = scene.patches.remove(index) })
}

pub fn adjust_chosen(make_change: fn(edit Patch)) {
  index = @chosen
  studio.adjust(scene => if index < scene.patches.size { make_change(edit scene.patches[index]) })
}
