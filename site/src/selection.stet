// Which ripple and which patch are chosen.
import ./pool/patch { Patch }
import ./pool/scene { Ripple, Scene }
import ./studio

pub type Layer = ripples | patches

var last_chosen = [0, 0]

// These are positions in the scene's lists. Each is 0 if its list is empty.
pub live ripple = chosen_in(:ripples)
pub live patch = chosen_in(:patches)

fn count(layer: Layer) -> Int {
  match layer {
    :ripples => studio.scene.ripples.size
    :patches => studio.scene.patches.size
  }
}

fn chosen_in(layer: Layer) -> Int { max(0, min(@last_chosen[Int(layer)], count(layer) - 1)) }

// A gesture is about one thing, so choosing another ends it.
pub fn choose(layer: Layer, index: Int) {
  if index != chosen_in(layer) { studio.commit() }
  @last_chosen[Int(layer)] = index
}

pub fn choose_newest(layer: Layer) { choose(layer, count(layer) - 1) }

pub fn remove(layer: Layer) {
  index = chosen_in(layer)
  studio.change(scene => match layer {
    :ripples => if index < scene.ripples.size { _ = scene.ripples.remove(index) }
    :patches => if index < scene.patches.size { _ = scene.patches.remove(index) }
  })
}

pub fn edit_ripple(edit scene: Scene, make_change: fn(edit Ripple)) {
  if @ripple < scene.ripples.size { make_change(edit scene.ripples[@ripple]) }
}

pub fn edit_patch(edit scene: Scene, make_change: fn(edit Patch)) {
  if @patch < scene.patches.size { make_change(edit scene.patches[@patch]) }
}
