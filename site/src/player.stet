// Plays the loop, and keeps the canvas up to date with the scene.
import browser
import tasks
import ./fineness { Fineness }
import ./painter { Shot }
import ./pool/field { Zoom }
import ./pool/picture { Meter }
import ./pool/rhythm { frames_per_second }
import ./pool/scene { Shape }
import ./pool/vector { Vector }
import ./saving
import ./studio

const frame_milliseconds = 1000.0 / F64(frames_per_second)
const finest_still_zoom = 16

pub var is_playing = not Window.matches_media("(prefers-reduced-motion: reduce)")
var position = 0
pub live frame_count = rhythm.frame_count(studio.scene.seconds)
pub live frame = u16(@position % @frame_count)

// The light in the frame that's showing.
pub var meter: Meter? = none
pub var has_failed = false

// A picture that's changing is drawn as finely as there's time for, and then in full once it rests.
var is_resting = false
var fineness = Fineness(F64(painter.lanes()) * frame_milliseconds * 0.9)
var screen_pixels = Vector {}
live full_zoom = zoom_to_cover(@screen_pixels, studio.scene.shape)

live wanted = Shot {
  scene: studio.scene,
  frame: @frame,
  zoom: if @is_resting { @full_zoom } else { min(@full_zoom, @fineness.zoom) },
}

// Frames are numbered as they're begun, since a later one may be finished first.
var begun = 0
var finished = 0
var showing = 0

pub fn toggle() { @is_playing = not @is_playing }

pub fn seek(to: Int) {
  @is_playing = false
  @position = to
}

task advance {
  run while @is_playing and not saving.is_open

  var last = await Window.next_frame(), owed = frame_milliseconds / 4.0
  loop {
    now = await Window.next_frame()

    // A hidden tab gets no frames, so a long gap counts as a short one.
    owed += min(now - last, 500.0)
    last = now
    steps = (owed / frame_milliseconds).to_int_clamped()
    owed -= F64(steps) * frame_milliseconds
    @position = (@position + steps) % @frame_count
  }
}

task notice_rest {
  restart on studio.scene, @frame

  @is_resting = false
  await sleep(300ms)
  @is_resting = true
}

pub fn show_on(canvas: HTMLCanvasElement) {
  measure(canvas)
  ResizeObserver(_ => measure(canvas)).observe(canvas)
  loop {
    shot = @wanted
    @begun += 1
    draw(canvas, shot, @begun)
    lanes = painter.lanes()
    await until @wanted != shot and @begun - @finished < lanes
  }
}

fn measure(canvas: HTMLCanvasElement) {
  size = Vector { x: F64(canvas.client_width), y: F64(canvas.client_height) }
  @screen_pixels = size * window.device_pixel_ratio
}

fn zoom_to_cover(pixels: Vector, shape: Shape) -> Zoom {
  zoom = max(pixels.x / F64(shape.width), pixels.y / F64(shape.height))
  zoom.ceil().to_int_clamped(2, finest_still_zoom)
}

action draw(canvas: HTMLCanvasElement, shot: Shot, number: Int) {
  overlap if running

  // A browser that's short of memory may throw, which is a panic here.
  await tasks.isolated(() => await try_to_draw(canvas, shot, number)) catch _ { @has_failed = true }
  @finished += 1
}

fn try_to_draw(canvas: HTMLCanvasElement, shot: Shot, number: Int) {
  start = Clock.monotonic()
  painted = await painter.paint(shot)
  if painted is none { @has_failed = true }
  painting = painted else return
  @fineness.record(shot.zoom, F64((Clock.monotonic() - start).ms()))
  if number < @showing { return }
  @showing = number
  @meter = painting.meter
  @has_failed = not painting.put_on(canvas)
}
