// The heavy work, which is built as one Wasm module and run in workers.
import ./field { Zoom }
import ./focus { Trial }
import ./picture { Picture }
import ./scene { Depth, Scene }

export fn render(scene: Scene, frame: u16, zoom: Zoom) -> Picture {
  picture.render(scene, frame, zoom)
}

export fn try_depth(scene: Scene, depth: Depth) -> Trial { focus.try_depth(scene, depth) }
