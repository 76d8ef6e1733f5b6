import ./mp4_reader { contents, table_of, word }

test "the header leads to each frame, and has the standard's layout" {
  samples: List<Sample> = [
    Sample { size: 3, is_key: true },
    Sample { size: 1, is_key: false },
    Sample { size: 2, is_key: true },
  ]
  setup = each(Setup.vp9, Setup.h264([0x67, 0x42, 0xe0, 0x33], [0x68]))
  file = concat([
    header(Track { width: 64, height: 36, frames_per_second: 30, setup, samples }),
    "aaabcc",
  ])

  expect contents(file, "mdat") == "aaabcc" and file[table_of(file, "stco")[2]..] == "aaabcc"
  expect table_of(file, "stsz") == [0, 0, 3, 3, 1, 2] and table_of(file, "stss") == [0, 2, 1, 3]
  expect table_of(file, "stts") == [0, 1, 3, 1]

  whole = contents(file, "moov/mvhd")
  expect whole.size == 100 and (word(whole, 3), word(whole, 4)) == (30, 3)
  track = contents(file, "moov/trak/tkhd")
  expect track.size == 84 and (word(track, 19) >> 16, word(track, 20) >> 16) == (64, 36)
}
