// Plays a video back as it's being recorded, to see whether the encoder is keeping its detail.
import browser
import ./video/evenness

// One row in this many is measured. It divides neither a tile's height nor an encoder's blocks.
const row_spacing = 7

// The detail of each frame so far, before it was encoded and after.
var drawn = List<Size>()
var played = List<Size>()

pub type Playback { decoder: VideoDecoder, pen: OffscreenCanvasRenderingContext2D }

// The video snaps or fades, or else it can't be played back to find out.
pub data Uneven {}

// Only one can be open at a time.
pub fn open(codec: Str, width: Size, height: Size) -> Playback {
  if not window.supports("VideoDecoder") or not window.supports("OffscreenCanvas") {
    fail Uneven {}
  }

  canvas = OffscreenCanvas(width, height / row_spacing)
  pen = canvas.get_context("2d", will_read_frequently: true) else fail Uneven {}
  pen.image_smoothing_enabled = false
  @drawn = []
  @played = []
  listeners = VideoDecoderInit()
  listeners.on_output(frame => {
    on_exit(() => frame.close())
    @played.push(measure(frame, pen))
  })

  // An error closes the decoder, so the next call on it fails.
  listeners.on_error(_ => {})
  decoder = VideoDecoder(listeners)
  decoder.configure(codec: codec, optimize_for_latency: true) catch _ { fail Uneven {} }
  Playback { decoder, pen }
}

pub fn Playback.close(self) {
  if @decoder.state != :closed { @decoder.close() }
}

// Takes note of the loop's next frame, on its way to the encoder.
pub fn Playback.expect_frame(self, frame: VideoFrame) { playback.drawn.push(measure(frame, @pen)) }

// Plays the loop's next chunks, and judges the frames that have come out so far.
pub fn Playback.play(self, chunks: [EncodedVideoChunk]) {
  for chunk in chunks {
    @decoder.decode(chunk) catch _ { fail Uneven {} }
  }

  if not evenness.is_steady(playback.played)
      or evenness.has_faded(playback.drawn, playback.played) {
    fail Uneven {}
  }
}

// Waits for the last frames, and judges the whole loop.
pub fn Playback.finish(self) {
  await @decoder.flush() catch _ { fail Uneven {} }
  is_even = evenness.is_seamless(playback.played)
    and not evenness.has_faded(playback.drawn, playback.played)
  if playback.played.size != playback.drawn.size or not is_even { fail Uneven {} }
}

fn measure(frame: VideoFrame, pen: OffscreenCanvasRenderingContext2D) -> Size {
  (width, height) = (pen.canvas.width, pen.canvas.height)
  pen.draw_image(frame, 0, 0, width, height)
  evenness.detail(pen.get_image_data(0, 0, width, height).data.list(), width)
}
