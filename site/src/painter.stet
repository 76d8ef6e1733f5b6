// Renders frames in workers, and hands them over in the browser's own form.
import browser
import worker
import ./pool/engine
import ./pool/field { Zoom }
import ./pool/picture { Meter }
import ./pool/scene { Scene }

pub data Shot { scene: Scene, frame: u16, zoom: Zoom }
pub data Painting { image: ImageData, meter: Meter }

// How many frames to render at once. One core is left for the page itself.
pub fn lanes() -> Int {
  (navigator.hardware_concurrency.to_int_clamped() - 1).clamp(1, 4)
}

// Gives none if a worker couldn't be loaded.
pub fn paint(shot: Shot) -> Painting? {
  drawn = try await worker.run(() => engine.render(shot.scene, shot.frame, shot.zoom))
  image = ImageData(Uint8ClampedArray(drawn.pixels), drawn.width, drawn.height)
  Painting { image, meter: drawn.meter }
}

// Returns false if the browser won't draw on the canvas.
pub fn Painting.put_on(self, canvas: HTMLCanvasElement) -> Bool {
  if canvas.width != @image.width { canvas.width = @image.width }
  if canvas.height != @image.height { canvas.height = @image.height }
  pen = canvas.get_context("2d") else return false
  pen.put_image_data(@image, 0, 0)
  true
}
