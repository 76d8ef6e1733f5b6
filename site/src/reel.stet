// Gathers encoded frames into an MP4 file. Each goes straight into a Blob, which the browser can
// keep on disk, since the largest video would otherwise fill the page's memory three times over.
import browser
import ./pool/rhythm { frames_per_second }
import ./video/h264
import ./video/mp4 { Sample, Setup, Track }

pub type Reel {
  is_h264: Bool,
  setup: Setup?,
  pub readonly samples: List<Sample> = [],
  parts: List<Blob> = [],
}

// A video that isn't H.264 is VP9.
pub fn Reel.new(is_h264: Bool) -> Reel {
  Reel { is_h264, setup: if is_h264 { none } else { Setup.vp9 } }
}

pub fn Reel.add(edit self, chunk: EncodedVideoChunk) {
  stream = bytes_of(chunk)
  if @is_h264 and @samples.is_empty() { @setup = h264.setup(stream) }
  bytes = if @is_h264 { h264.sample(stream) } else { stream }
  @samples.push(Sample { size: bytes.size, is_key: chunk.type == :key })
  @parts.push(Blob([Uint8Array(bytes)]))
}

// Gives none if the first frame didn't say how to decode it.
pub fn Reel.file(self, width: Size, height: Size) -> Blob? {
  track = Track { width, height, frames_per_second, setup: try @setup, samples: @samples }
  header: List<Blob> = [Blob([Uint8Array(mp4.header(track))])]
  Blob(header + @parts, type: "video/mp4")
}

fn bytes_of(chunk: EncodedVideoChunk) -> List<u8> {
  bytes = Uint8Array(chunk.byte_length)
  chunk.copy_to(bytes)
  bytes.list()
}
