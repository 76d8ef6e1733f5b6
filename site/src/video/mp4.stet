// Writes the start of an MP4 file that has one video track. The encoded frames follow it, in order.
// The boxes and their fields are those of ISO 14496-12.

// H.264 needs its sequence and picture parameter sets before it can decode a frame.
pub type Setup = h264(sequence: List<u8>, picture: List<u8>) | vp9
pub data Sample { size: Size, is_key: Bool }

pub data Track {
  width: Size,
  height: Size,
  frames_per_second: Size,
  setup: Setup,
  samples: List<Sample>,
}

// This is 1 as a fixed-point number.
const one = 1 << 16
const identity_matrix = [one, 0, 0, 0, one, 0, 0, 0, 1 << 30]

// A player rounds the time that it seeks to. With a tick for each frame, that could land on the
// next key frame.
const ticks_per_frame = 1000

pub fn header(track: Track) -> List<u8> {
  file_type = box("ftyp", ["isom", words([0]), "isommp42"])
  data_start = file_type.size + movie(track, 0).size + 8
  data_size = track.samples.sum(sample => sample.size)
  concat([file_type, movie(track, data_start), words([8 + data_size]), "mdat"])
}

// Time is counted in whole frames, so the last frame lasts exactly as long as the others.
fn movie(track: Track, data_start: Int) -> List<u8> {
  frames = track.samples.size
  timing = words([0, 0, 0, track.frames_per_second, frames])
  (matrix, size) = (words(identity_matrix), words([track.width * one, track.height * one]))
  (is_enabled, track_id, full_volume, no_language) = (3, 1, 0x100, 0x55c4)
  movie_header = box("mvhd", [
    timing,
    halves([1, 0, full_volume]),
    zeros(10),
    matrix,
    zeros(24),
    words([track_id + 1]),
  ])
  track_header =
    box("tkhd", [words([is_enabled, 0, 0, track_id, 0, frames]), zeros(16), matrix, size])
  media_timing =
    words([0, 0, 0, track.frames_per_second * ticks_per_frame, frames * ticks_per_frame])
  media_header = box("mdhd", [media_timing, halves([no_language, 0])])
  handler = box("hdlr", [zeros(8), "vide", zeros(13)])
  media = box("mdia", [media_header, handler, media_information(track, data_start)])
  box("moov", [movie_header, box("trak", [track_header, media])])
}

fn media_information(track: Track, data_start: Int) -> List<u8> {
  in_this_file = box("dinf", [box("dref", [words([0, 1]), box("url ", [words([1])])])])
  box("minf", [box("vmhd", [words([1, 0, 0])]), in_this_file, sample_table(track, data_start)])
}

// All of the frames are in one chunk, which begins at `data_start`.
fn sample_table(track: Track, data_start: Int) -> List<u8> {
  var sizes = List<Int>(), keys = List<Int>()
  for index, sample in track.samples {
    sizes.push(sample.size)
    if sample.is_key { keys.push(index + 1) }
  }

  box("stbl", [
    box("stsd", [words([0, 1]), sample_entry(track)]),
    box("stts", [words([0, 1, sizes.size, ticks_per_frame])]),
    box("stss", [words([0, keys.size]), words(keys)]),
    box("stsc", [words([0, 1, 1, sizes.size, 1])]),
    box("stsz", [words([0, 0, sizes.size]), words(sizes)]),
    box("stco", [words([0, 1, data_start])]),
  ])
}

fn sample_entry(track: Track) -> List<u8> {
  (dots_per_inch, bits_per_pixel) = (72, 24)
  picture = concat([
    words([0, 1]),
    zeros(16),
    halves([track.width, track.height, dots_per_inch, 0, dots_per_inch, 0, 0, 0, 1]),
    zeros(32),
    halves([bits_per_pixel, 0xffff]),
  ])

  // These codes say what yuv.stet makes: BT.709's primaries, sRGB's curve and BT.709's matrix.
  colors = box("colr", ["nclx", halves([1, 13, 1]), zeros(1)])
  match track.setup {
    :h264(sequence, parameters) =>
      box("avc1", [picture, h264_settings(sequence, parameters), colors])
    :vp9 => box("vp09", [picture, vp9_settings(), colors])
  }
}

// After the profile and the level, this says that lengths take four bytes and there's one of each
// set.
fn h264_settings(sequence: [u8], picture: [u8]) -> List<u8> {
  sets = concat([[0xe1], halves([sequence.size]), sequence, [1], halves([picture.size]), picture])
  box("avcC", [[1], sequence[1..4], [0xff], sets])
}

// This is profile 0 at level 6, with eight bits, 4:2:0 color and the codes above.
fn vp9_settings() -> List<u8> {
  box("vpcC", [[1, 0, 0, 0], [0, 60, 0x80, 1, 13, 1], zeros(2)])
}

fn box(name: Str, parts: [[u8]]) -> List<u8> {
  body = concat(parts)
  concat([words([8 + body.size]), name, body])
}

fn words(numbers: [Int]) -> List<u8> {
  var bytes = List<u8>()
  for number in numbers { bytes.put_be32(u32(number)) }
  bytes
}

fn halves(numbers: [Int]) -> List<u8> {
  var bytes = List<u8>()
  for number in numbers { bytes.put_be16(u16(number)) }
  bytes
}

fn zeros(count: Size) -> List<u8> { List.filled(count, u8(0)) }
