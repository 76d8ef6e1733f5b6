// The search for the sharpest depth.
import worker
import widgets/toasts
import ./history
import ./painter
import ./pool/engine
import ./pool/focus { Trial }
import ./pool/scene { Scene }
import ./studio

var sounded = Scene {}
var found = List<Trial>()

// The depths that have been tried, for as long as that says something about the scene.
pub live trials: List<Trial> = if focus.are_alike(@sounded, studio.scene) { @found } else { [] }
pub live best = if @trials.size == focus.all_depths().size { focus.sharpest(@trials) } else { none }

pub action search() {
  skip if running

  scene = studio.scene
  if @best is none { await try_every_depth(scene) }
  sharpest = @best else return

  // Someone who has moved the slider meanwhile has the last word.
  if studio.scene.depth == scene.depth { studio.change_beneath(it => it.depth = sharpest.depth) }
}

fn try_every_depth(scene: Scene) {
  @sounded = scene
  @found = []
  pool = copy history.identity
  depths = focus.all_depths()
  for batch in depths.chunks(painter.lanes()) {
    tried = await all_of(batch, depth => await worker.run(() => engine.try_depth(scene, depth)))

    // A finger that has moved a slider may turn out to be scrolling.
    await until not studio.is_tentative
      or (focus.are_alike(scene, studio.scene) and studio.scene.depth == scene.depth)

    if not pool.is_current() or not focus.are_alike(scene, studio.scene) {
      return toasts.show("The pool changed, so the search stopped.")
    }

    for trial in tried {
      @found.push(trial else return toasts.show("The search couldn't run.", kind: :error))
    }
  }
}
