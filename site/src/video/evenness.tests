test "detail counts each color's steps along a row, but not opacity or the step between rows" {
  top: List<u8> = [10, 20, 30, 255, 13, 10, 30, 0]
  bottom: List<u8> = [200, 200, 200, 255, 200, 200, 0, 255]
  expect detail(top + bottom, 2) == 3 + 10 + 200
}

test "a snap is found at the seam, or anywhere else" {
  expect is_seamless([412, 425, 434]) and is_seamless([0, 0])
  expect is_steady([343, 320, 295, 270, 250]) and not is_seamless([343, 320, 295, 270, 250])
  expect not is_steady([300, 260, 280, 300]) and not is_seamless([300, 260, 280, 300])
}

test "a video fades if it loses detail that the water hasn't lost" {
  expect has_faded([400, 400, 400, 400], [360, 340, 320])
  expect not has_faded([400, 380, 350, 400], [360, 340, 320])
  expect not has_faded([400], [])
}
