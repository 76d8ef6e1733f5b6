// Sets up the browser's video encoder, and passes frames through it.
import browser
import ./pool/rhythm { frames_per_second }

// H.264 plays nearly everywhere, and its baseline profile keeps the frames in order. VP9 is for a
// browser or a size that can't have it.
//
// Chromium's own encoders give a key frame a few times the bits that they're asked for, which is
// four times for H.264 and six for VP9. `key_bits` allows for that, so that a file of key frames is
// at most four times the size of a compact one. It's in bits for a hundred pixels.
pub table Codec | id: Str         | key_bits: Int {
  h264          | "avc1.42e033"   | 24
  vp9           | "vp09.00.60.08" | 12
}

// A compact video stores how each frame differs from the one before. Busy water differs too much,
// so its tiles smear and then snap back at the seam. Key frames each stand alone, and can't drift.
pub type Method = compact | key_frames

const compact_bits = 25
const longest_queue = 4

pub data EncodingFailed {}

// What the encoder has given back since it was last collected.
var chunks = List<EncodedVideoChunk>()

// A browser only has WebCodecs on https or localhost, if at all.
pub fn is_available() -> Bool { window.supports("VideoEncoder") }

// Frames are numbered from 0. Those before `first_kept` are encoded, and then thrown away.
pub type Encoder { inner: VideoEncoder, method: Method, first_kept: Int }

// Only one can be open at a time.
pub fn open(method: Method, first_kept: Int) -> Encoder {
  @chunks = []
  listeners = VideoEncoderInit()
  listeners.on_output(chunk => if chunk.timestamp >= F64(microseconds(first_kept)) {
    @chunks.push(chunk)
  })

  // An error closes the encoder, so the next call on it fails.
  listeners.on_error(_ => {})
  Encoder { inner: VideoEncoder(listeners), method, first_kept }
}

pub fn Encoder.close(self) {
  if @inner.state != :closed { @inner.close() }
  encoding.chunks = []
}

pub fn Encoder.configure(self, codec: Codec, width: Int, height: Int) {
  @inner.configure(settings(codec, @method, width, height)) catch _ { fail EncodingFailed {} }
}

fn settings(codec: Codec, method: Method, width: Int, height: Int) -> VideoEncoderConfig {
  (bits, hardware): (Int, HardwareAcceleration) = match method {
    :compact => (compact_bits, :no_preference)
    :key_frames => (codec.key_bits, :prefer_software)
  }

  VideoEncoderConfig(
    codec: codec.id,
    width: width,
    height: height,
    framerate: frames_per_second,
    bitrate: width * height * frames_per_second * bits / 100,
    hardware_acceleration: hardware,
    avc: AvcEncoderConfig(format: :annexb),
  )
}

pub fn microseconds(frames: Int) -> Int { frames * 1_000_000 / frames_per_second }

pub fn Encoder.encode(self, frame: VideoFrame, number: Int) {
  is_key = @method == :key_frames or number == @first_kept
  @inner.encode(frame, key_frame: is_key) catch _ { fail EncodingFailed {} }
}

pub fn Encoder.wait_for_room(self) {
  while @inner.encode_queue_size > longest_queue { _ = await @inner.next_dequeue() }
}

pub fn Encoder.flush(self) { await @inner.flush() }

// Gives the chunks that have come out since the last call.
pub fn Encoder.collect(self) -> List<EncodedVideoChunk> { replace(edit encoding.chunks, []) }
