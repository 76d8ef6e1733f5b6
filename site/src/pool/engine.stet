// The heavy work, which is built as one Wasm module and run in workers.
import ./field { Zoom }
import ./focus { Trial }
import ./picture { Picture }
import ./scene { Depth, Scene }
import ../video/yuv

export fn render(scene: Scene, frame: u16, zoom: Zoom) -> Picture {
  picture.render(scene, frame, zoom)
}

export fn try_depth(scene: Scene, depth: Depth) -> Trial { focus.try_depth(scene, depth) }

export fn render_for_video(scene: Scene, frame: u16, zoom: Zoom) -> List<u8> {
  drawn = picture.render(scene, frame, zoom)
  yuv.from_rgba(drawn.pixels, drawn.width, drawn.height)
}
