// Records one loop as an MP4 file. It goes frame by frame, so a slow device makes the same loop.
import browser
import worker
import ./countdown { Countdown }
import ./painter
import ./playback { Playback, Uneven }
import ./pool/engine
import ./pool/field { Zoom }
import ./pool/rhythm { frames_per_second }
import ./pool/scene { Scene }
import ./reel { Reel }

// H.264 plays nearly everywhere, and its baseline profile keeps the frames in order. VP9 is for a
// browser or a size that can't have it.
//
// Chromium's own encoders give a key frame a few times the bits that they're asked for, which is
// four times for H.264 and six for VP9. `key_bits` allows for that, so that a file of key frames is
// at most four times the size of a compact one. It's in bits for a hundred pixels.
table Codec | id: Str         | key_bits: Int {
  h264      | "avc1.42e033"   | 24
  vp9       | "vp09.00.60.08" | 12
}

// A compact video stores how each frame differs from the one before. Busy water differs too much,
// so its tiles smear and then snap back at the seam. Key frames each stand alone, and can't drift.
type Method = compact | key_frames

const compact_bits = 25
const longest_queue = 4

// An encoder takes a while to settle on a quality, which would add to its noise at the seam. So
// it's first given the end of the loop, and those frames are thrown away.
const run_up = frames_per_second

pub data RecordingFailed {}

// This goes from 0 to 1.
pub var progress = 0.0

// This is none until the recording that's under way has a pace to go by.
pub var time_left: Duration? = none

// What the encoder has given back since it was last collected.
var chunks = List<EncodedVideoChunk>()

// A browser only has WebCodecs on https or localhost, if at all.
pub fn is_available() -> Bool { window.supports("VideoEncoder") }

pub fn record(scene: Scene, zoom: Zoom) -> Blob {
  on_exit(() => @chunks = [])
  if not is_available() { fail RecordingFailed {} }
  for codec in Codec.all {
    return await record_evenly(codec, scene, zoom) catch _ { continue }
  }

  fail RecordingFailed {}
}

fn record_evenly(codec: Codec, scene: Scene, zoom: Zoom) -> Blob {
  await record_with(codec, :compact, scene, zoom) catch Uneven(_) {
    await record_with(codec, :key_frames, scene, zoom)
  }
}

fn record_with(codec: Codec, method: Method, scene: Scene, zoom: Zoom) -> Blob {
  (width, height) = (scene.shape.width * zoom, scene.shape.height * zoom)
  check: Playback? = if method == :compact { playback.open(codec.id, width, height) } else { none }
  on_exit(() => if check is some(open) { open.close() })
  @chunks = []
  on_exit(() => {
    @progress = 0.0
    @time_left = none
  })

  listeners = VideoEncoderInit()
  listeners.on_output(chunk => if chunk.timestamp >= F64(microseconds(run_up)) {
    @chunks.push(chunk)
  })

  // An error closes the encoder, so the next call on it fails.
  listeners.on_error(_ => {})
  encoder = VideoEncoder(listeners)
  on_exit(() => if encoder.state != :closed { encoder.close() })
  encoder.configure(settings(codec, method, width, height)) catch _ { fail RecordingFailed {} }
  var video = Reel(codec == :h264)
  await encode_loop(encoder, method, check, edit video, scene, zoom)
  await encoder.flush()
  collect(check, edit video)

  // A dropped frame would be a jump in the loop.
  if video.samples.size != rhythm.frame_count(scene.seconds) { fail RecordingFailed {} }
  if check is some(open) { await open.finish() }
  video.file(width, height) else fail RecordingFailed {}
}

fn collect(check: Playback?, edit video: Reel) {
  for chunk in @chunks { video.add(chunk) }
  if check is some(open) { open.play(@chunks) }
  @chunks = []
}

fn settings(codec: Codec, method: Method, width: Int, height: Int) -> VideoEncoderConfig {
  (bits, hardware): (Int, HardwareAcceleration) = match method {
    :compact => (compact_bits, :no_preference)
    :key_frames => (codec.key_bits, :prefer_software)
  }

  VideoEncoderConfig(
    codec: codec.id,
    width: width,
    height: height,
    framerate: frames_per_second,
    bitrate: width * height * frames_per_second * bits / 100,
    hardware_acceleration: hardware,
    avc: AvcEncoderConfig(format: :annexb),
  )
}

fn microseconds(frames: Int) -> Int { frames * 1_000_000 / frames_per_second }

fn encode_loop(
  encoder: VideoEncoder,
  method: Method,
  check: Playback?,
  edit video: Reel,
  scene: Scene,
  zoom: Zoom,
) {
  frames = rhythm.frames_to_record(scene.seconds, run_up)
  var sent = 0, pace = Countdown(frames.size)
  start = Clock.monotonic()
  for batch in frames.chunks(painter.lanes()) {
    pictures = await all_of(
      batch,
      frame => await worker.run(() => engine.render_for_video(scene, frame, zoom)),
    )
    for planes in pictures {
      frame = video_frame(planes else fail RecordingFailed {}, scene, zoom, sent)
      on_exit(() => frame.close())
      if sent >= run_up and check is some(open) { open.expect_frame(frame) }
      is_key = method == :key_frames or sent == run_up
      encoder.encode(frame, key_frame: is_key) catch _ { fail RecordingFailed {} }
      sent += 1
    }

    collect(check, edit video)
    @progress = F64(sent) / F64(frames.size)
    @time_left = pace.left_at(Clock.monotonic() - start, sent)
    while encoder.encode_queue_size > longest_queue { _ = await encoder.next_dequeue() }
  }
}

fn video_frame(planes: [u8], scene: Scene, zoom: Zoom, number: Int) -> VideoFrame {
  // Each frame of the video is the loop's own picture for that moment.
  tested claim if number >= run_up {
    planes == engine.render_for_video(scene, u16(number - run_up), zoom)
  }

  VideoFrame(
    Uint8Array(planes),
    format: :i420,
    coded_width: scene.shape.width * zoom,
    coded_height: scene.shape.height * zoom,
    color_space: VideoColorSpaceInit(
      full_range: false,
      matrix: :bt709,
      primaries: :bt709,
      transfer: :iec61966_2_1,
    ),
    timestamp: microseconds(number),
    duration: microseconds(1),
  )
}
