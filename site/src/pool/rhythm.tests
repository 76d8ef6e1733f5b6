test "a rhythm is nudged to the nearest whole count" {
  expect cycles_per_loop(20, 12) == 4
  expect cycles_per_loop(22, 12) == 4  // It asks for 4.4.
  expect cycles_per_loop(23, 12) == 5  // It asks for 4.6.
}

test "a tie goes to the slower count" { expect cycles_per_loop(15, 10) == 2 }

test "a wave neither stands still nor flickers" {
  expect cycles_per_loop(1, 2) == 1
  expect cycles_per_loop(90, 3) == 4
  expect cycles_per_loop(90, 30) == 45
}

test "a wave comes round as many times as its count says" (tempo: Tempo, seconds: LoopSeconds) {
  var laps = 0
  for frame in 0..frame_count(seconds) {
    if phase(tempo, seconds, u16(frame + 1)) < phase(tempo, seconds, u16(frame)) { laps += 1 }
  }

  expect laps == cycles_per_loop(tempo, seconds)
}
