// Gathers encoded frames into an MP4 file. Each goes straight into a Blob, which the browser can
// keep on disk, since the largest video would otherwise fill the page's memory three times over.
import browser
import ./encoding { Codec }
import ./pool/rhythm { frames_per_second }
import ./video/h264
import ./video/mp4 { Sample, Setup, Track }

pub type Reel {
  codec: Codec,
  width: Size,
  height: Size,
  setup: Setup?,
  pub readonly samples: List<Sample> = [],
  parts: List<Blob> = [],
}

// H.264's setup comes with its first frame.
pub fn Reel.new(codec: Codec, width: Size, height: Size) -> Reel {
  Reel { codec, width, height, setup: if codec == :vp9 { Setup.vp9 } else { none } }
}

pub fn Reel.add(edit self, chunk: EncodedVideoChunk) {
  stream = bytes_of(chunk)
  if @codec == :h264 and @samples.is_empty() { @setup = h264.setup(stream) }
  bytes = match @codec {
    :h264 => h264.sample(stream)
    :vp9 => stream
  }

  @samples.push(Sample { size: bytes.size, is_key: chunk.type == :key })
  @parts.push(Blob([Uint8Array(bytes)]))
}

// Gives none if the first frame didn't say how to decode it.
pub fn Reel.file(self) -> Blob? {
  track = Track {
    width: @width,
    height: @height,
    frames_per_second,
    setup: try @setup,
    samples: @samples,
  }

  header: List<Blob> = [Blob([Uint8Array(mp4.header(track))])]
  Blob(header + @parts, type: "video/mp4")
}

fn bytes_of(chunk: EncodedVideoChunk) -> List<u8> {
  bytes = Uint8Array(chunk.byte_length)
  chunk.copy_to(bytes)
  bytes.list()
}
