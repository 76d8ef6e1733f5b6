import ./mp4_reader { contents, table_of, word }

test "the header leads to each frame, and has the standard's layout" {
  samples: List<Sample> = [
    Sample { size: 3, is_key: true },
    Sample { size: 1, is_key: false },
    Sample { size: 2, is_key: true },
  ]
  setup = each(Setup.vp9, Setup.h264([0x67, 0x42, 0xe0, 0x33], [0x68]))
  file = concat([
    header(Track { width: 64, height: 36, frames_per_second: 30, setup, samples }),
    "aaabcc",
  ])

  expect contents(file, "mdat") == "aaabcc" and file[table_of(file, "stco")[2]..] == "aaabcc"
  expect table_of(file, "stsz") == [0, 0, 3, 3, 1, 2] and table_of(file, "stss") == [0, 2, 1, 3]
  expect table_of(file, "stts") == [0, 1, 3, 1000]

  whole = contents(file, "moov/mvhd")
  expect whole.size == 100 and (word(whole, 3), word(whole, 4)) == (30, 3)
  track = contents(file, "moov/trak/tkhd")
  expect track.size == 84 and (word(track, 19) >> 16, word(track, 20) >> 16) == (64, 36)

  // A player that trusts the track's own length would otherwise cut the loop short.
  expect word(track, 5) == 3
}

// Chromium reads all of this from the frames themselves, but other players rely on the header.
test "the header describes the frames' size, colors and codec" {
  (setup, name, settings_name, settings): (Setup, Text, Text, List<u8>) = each(
    (:vp9, "vp09", "vpcC", [1, 0, 0, 0, 0, 60, 0x80, 1, 13, 1, 0, 0]),
    (
      :h264([7, 66, 224, 51], [8]),
      "avc1",
      "avcC",
      [1, 66, 224, 51, 255, 225, 0, 4, 7, 66, 224, 51, 1, 0, 1, 8],
    ),
  )
  file = header(Track { width: 64, height: 36, frames_per_second: 30, setup, samples: [] })
  entry = contents(contents(file, "moov/trak/mdia/minf/stbl/stsd")[8..], name)
  expect entry.be16(24) == 64 and entry.be16(26) == 36
  expect contents(entry[78..], settings_name) == settings
  expect contents(entry[78..], "colr") == concat(["nclx", [0, 1, 0, 13, 0, 1, 0]])
}
