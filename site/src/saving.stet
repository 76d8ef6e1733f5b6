// Turns the scene into a file to keep.
import browser
import widgets/toasts
import ./painter { Shot }
import ./pool/field { Zoom }

pub table Resolution | label: Str | zoom: Zoom {
  hd                 | "HD"       | 12
  uhd                | "4K"       | 24
  huge               | "5K"       | 32
}

pub var is_open = false
pub var problem: Text? = none

pub fn open() {
  @problem = none
  @is_open = true
}

pub fn close() {
  save_still.stop()
  @is_open = false
}

pub action save_still(shot: Shot) {
  skip if running

  @problem = none
  if await still(shot) is some(png) {
    deliver(File([png], file_name(shot, "png"), type: "image/png"))
  } else {
    @problem = "This browser couldn't make that picture. Try a smaller size."
  }
}

fn still(shot: Shot) -> Blob? {
  image = (try await painter.paint(shot)).image
  canvas = OffscreenCanvas(image.width, image.height)
  pen = try canvas.get_context("2d")
  pen.put_image_data(image, 0, 0)
  await canvas.convert_to_blob(type: "image/png") catch _ { return none }
}

fn file_name(shot: Shot, extension: Str) -> Text {
  shape = shot.scene.shape
  "pool-{shape.width * shot.zoom}x{shape.height * shot.zoom}.{extension}"
}

fn deliver(file: File) {
  Files.download(file)
  @is_open = false
  toasts.show("Saved {file.name}.", kind: :success)
}
