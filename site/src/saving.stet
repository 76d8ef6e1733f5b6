// Turns the scene into a file to keep.
import browser
import tasks
import widgets/toasts
import ./encoding
import ./painter { Shot }
import ./player
import ./pool/field { Zoom }
import ./recorder
import ./sounding
import ./studio

pub table Format | label: Str      | extension: Str {
  video          | "Looping video" | "mp4"
  still          | "Still"         | "png"
}

pub table Resolution | label: Str | zoom: Zoom {
  small              | "Small"    | 8
  hd                 | "HD"       | 12
  uhd                | "4K"       | 24
  huge               | "5K"       | 32
}

pub fn Format.resolutions(self) -> List<Resolution> {
  match self {
    :video => [:small, :hd, :uhd]
    :still => [:hd, :uhd, :huge]
  }
}

data Job { format: Format, zoom: Zoom }

var job: Job? = none
pub live is_busy = @job is not none
pub live is_waiting = @is_busy and sounding.search.running
pub var is_open = false
pub var problem: Text? = none

pub fn open() {
  @problem = none
  @is_open = true
}

pub fn close() {
  @job = none
  @is_open = false
}

pub fn save(format: Format, zoom: Zoom) {
  @problem = none
  if @job is none { @job = Job { format, zoom } }
}

task work {
  run while @job is some(job)

  await until not @is_waiting
  shot = Shot { scene: studio.scene, frame: player.frame, zoom: job.zoom }

  // A browser that's short of memory or lacks a feature may throw, which is a panic here.
  is_saved = await tasks.isolated(() => await try_to_save(job.format, shot)) catch _ { false }
  if not is_saved { @problem = explain_failure(job) }
  @job = none
}

fn explain_failure(failed: Job) -> Text {
  if failed.format == :video and not encoding.is_available() {
    return "This browser can't make videos here, but it can save a still."
  }

  has_smaller = failed.format.resolutions().any(size => size.zoom < failed.zoom)
  advice = if has_smaller { "Try a smaller size." } else { "Try reloading, or another browser." }
  "This browser couldn't make that {failed.format.name}. {advice}"
}

fn try_to_save(format: Format, shot: Shot) -> Bool {
  made = await make(format, shot) else return false
  deliver(made, format, shot)
  true
}

fn deliver(made: Blob, format: Format, shot: Shot) {
  shape = shot.scene.shape
  name = "pool-{shape.width * shot.zoom}x{shape.height * shot.zoom}.{format.extension}"
  Files.download(File([made], name, type: made.type))
  @is_open = false
  toasts.show("Saved {name}.", kind: :success)
}

fn make(format: Format, shot: Shot) -> Blob? {
  match format {
    :video => await recorder.record(shot.scene, shot.zoom) catch _ { return none }
    :still => await still(shot)
  }
}

fn still(shot: Shot) -> Blob? {
  image = (try await painter.paint(shot)).image
  canvas = OffscreenCanvas(image.width, image.height)
  pen = try canvas.get_context("2d")
  pen.put_image_data(image, 0, 0)
  await canvas.convert_to_blob(type: "image/png") catch _ { return none }
}
