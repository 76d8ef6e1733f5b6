// The browser's encoder puts a start code before each unit of H.264, where MP4 wants its length.
import ./mp4 { Setup }

const start_code: [u8] = [0, 0, 1]
const sequence_set = 7
const picture_set = 8

fn units(stream: [u8]) -> List<[u8]> {
  var found = List<[u8]>(), rest = stream.cut_bytes(start_code).1
  while rest is some(bytes) {
    (unit, after) = bytes.cut_bytes(start_code)

    // A unit never ends in a zero, so any there belong to the next start code.
    if unit.find_last_where(byte => byte != 0) is some(last) { found.push(unit[..last + 1]) }
    rest = after
  }

  found
}

fn kind(unit: [u8]) -> Int { Int(unit[0] & 31) }

// Finds the parameter sets that come with a key frame.
pub fn setup(stream: [u8]) -> Setup? {
  found = units(stream)
  sequence = try found.first_where(unit => kind(unit) == sequence_set)
  Setup.h264(sequence, try found.first_where(unit => kind(unit) == picture_set))
}

// A frame as MP4 stores it. The parameter sets are left out, since the header has them.
pub fn sample(stream: [u8]) -> List<u8> {
  var bytes = List<u8>()
  for unit in units(stream) {
    if kind(unit) == sequence_set or kind(unit) == picture_set { continue }
    bytes.put_be32(u32(unit.size))
    bytes.extend(unit)
  }

  bytes
}

test "a key frame is split at long and short start codes" {
  stream: List<u8> = [0, 0, 0, 1, 0x67, 9, 0, 0, 0, 1, 0x68, 0, 0, 1, 0x65, 0, 7, 0, 0, 1, 0x65]
  expect setup(stream) == Setup.h264([0x67, 9], [0x68])
  expect sample(stream) == [0, 0, 0, 3, 0x65, 0, 7, 0, 0, 0, 1, 0x65]
  expect setup(stream[11..]) is none
}
