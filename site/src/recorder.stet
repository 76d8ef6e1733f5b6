// Records one loop as an MP4 file. It goes frame by frame, so a slow device makes the same loop.
import browser
import worker
import ./encoding { Codec, Encoder, Method, microseconds }
import ./painter
import ./playback { Uneven }
import ./pool/engine
import ./pool/field { Zoom }
import ./pool/rhythm { frames_per_second }
import ./pool/scene { Scene }
import ./progress { Tally }
import ./reel { Reel }

// An encoder takes a while to settle on a quality, which would add to its noise at the seam. So
// it's first given the end of the loop, and those frames are thrown away.
const run_up = frames_per_second

pub data RecordingFailed {}

data Job { scene: Scene, zoom: Zoom, codec: Codec }

fn Job.width(self) -> Size { @scene.shape.width * @zoom }
fn Job.height(self) -> Size { @scene.shape.height * @zoom }

pub fn record(scene: Scene, zoom: Zoom) -> Blob {
  if not encoding.is_available() { fail RecordingFailed {} }
  for codec in Codec.all {
    return await record_evenly(Job { scene, zoom, codec }) catch _ { continue }
  }

  fail RecordingFailed {}
}

fn record_evenly(job: Job) -> Blob {
  await record_compact(job) catch Uneven(_) { await record_key_frames(job) }
}

// Plays the video back as it's made, and fails as soon as it's found to be uneven.
fn record_compact(job: Job) -> Blob {
  on_exit(() => progress.clear())
  check = playback.open(job.codec.id, job.width(), job.height())
  on_exit(() => check.close())
  video = await encode_loop(
    job,
    :compact,
    frame => check.expect_frame(frame),
    chunks => check.play(chunks),
  )
  await check.finish()
  video.file() else fail RecordingFailed {}
}

fn record_key_frames(job: Job) -> Blob {
  on_exit(() => progress.clear())
  video = await encode_loop(job, :key_frames, _ => {}, _ => {})
  video.file() else fail RecordingFailed {}
}

// `see_frame` is shown each of the loop's frames on its way in, and `see_chunks` what comes out.
fn encode_loop<E>(
  job: Job,
  method: Method,
  see_frame: fn(VideoFrame),
  see_chunks: fn([EncodedVideoChunk]) fails E,
) -> Reel {
  encoder = encoding.open(method, run_up)
  on_exit(() => encoder.close())
  encoder.configure(job.codec, job.width(), job.height())
  (scene, zoom) = (job.scene, job.zoom)
  frames = rhythm.frames_to_record(scene.seconds, run_up)
  var video = Reel(job.codec, job.width(), job.height()), tally = Tally(frames.size), sent = 0
  for batch in frames.chunks(painter.lanes()) {
    pictures = await all_of(
      batch,
      frame => await worker.run(() => engine.render_for_video(scene, frame, zoom)),
    )
    for planes in pictures {
      frame = video_frame(planes else fail RecordingFailed {}, scene, zoom, sent)
      on_exit(() => frame.close())
      if sent >= run_up { see_frame(frame) }
      encoder.encode(frame, sent)
      sent += 1
    }

    see_chunks(collect(encoder, edit video))
    tally.show(sent)
    await encoder.wait_for_room()
  }

  await encoder.flush()
  see_chunks(collect(encoder, edit video))

  // A dropped frame would be a jump in the loop.
  if video.samples.size != rhythm.frame_count(scene.seconds) { fail RecordingFailed {} }
  video
}

// Adds the chunks that have come out to the video, and gives them.
fn collect(encoder: Encoder, edit video: Reel) -> List<EncodedVideoChunk> {
  chunks = encoder.collect()
  for chunk in chunks { video.add(chunk) }
  chunks
}

fn video_frame(planes: [u8], scene: Scene, zoom: Zoom, number: Int) -> VideoFrame {
  // Each frame of the video is the loop's own picture for that moment.
  tested claim if number >= run_up {
    planes == engine.render_for_video(scene, u16(number - run_up), zoom)
  }

  VideoFrame(
    Uint8Array(planes),
    format: :i420,
    coded_width: scene.shape.width * zoom,
    coded_height: scene.shape.height * zoom,
    color_space: VideoColorSpaceInit(
      full_range: false,
      matrix: :bt709,
      primaries: :bt709,
      transfer: :iec61966_2_1,
    ),
    timestamp: microseconds(number),
    duration: microseconds(1),
  )
}
