// Just enough of a reader to check what's been written.

// The contents of the box at a path such as "moov/trak". Each level has to be whole boxes.
pub fn contents(file: [u8], path: Str) -> List<u8> {
  (name, deeper) = path.cut('/')
  var found = List<u8>(), at = 0
  while at < file.size {
    size = word(file[at..], 0)
    expect 8 <= size <= file.size - at
    if file[at + 4..at + 8] == name { found = file[at + 8..at + size] }
    at += size
  }

  contents(found, deeper else return found)
}

pub fn word(bytes: [u8], index: Int) -> Int {
  Int(bytes.be32(4 * index) else panic("it's cut short"))
}

// One of the sample table's boxes, as numbers.
pub fn table_of(file: [u8], name: Str) -> List<Int> {
  body = contents(file, "moov/trak/mdia/minf/stbl/{name}")
  List.filled_by(body.size / 4, index => word(body, index))
}
