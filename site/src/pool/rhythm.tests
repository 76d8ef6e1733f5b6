test "a rhythm is nudged to the nearest whole count" {
  expect cycles_per_loop(20, 100, 12) == 4
  expect cycles_per_loop(22, 100, 12) == 4  // It asks for 4.4.
  expect cycles_per_loop(23, 100, 12) == 5  // It asks for 4.6.
}

test "a tie goes to the slower count" { expect cycles_per_loop(15, 100, 10) == 2 }

test "a wave neither stands still nor flickers" {
  expect cycles_per_loop(1, 100, 2) == 1
  expect cycles_per_loop(90, 100, 3) == 4
  expect cycles_per_loop(90, 100, 30) == 45
}

test "the pace multiplies a rhythm, and only the count is rounded" {
  expect cycles_per_loop(20, 50, 12) == 2
  expect cycles_per_loop(20, 200, 12) == 8
  expect cycles_per_loop(22, 200, 12) == 9  // It asks for 8.8. Twice 4 would be 8.
  expect cycles_per_loop(21, 25, 30) == 3   // It asks for 2.625. At 5 a minute it would get 2.
  expect cycles_per_loop(23, 55, 7) == 1    // It asks for 1.476. At 13 a minute it would get 2.
  expect cycles_per_loop(25, 50, 12) == 2   // It asks for 2.5, which is a tie.
}

test "no pace stops a wave or makes it flicker" {
  expect cycles_per_loop(1, 25, 30) == 1
  expect cycles_per_loop(60, 200, 12) == 18
  expect cycles_per_loop(90, 200, 3) == 4
}

test "a wave comes round as many times as its count says" (
  tempo: Tempo,
  pace: PacePercent,
  seconds: LoopSeconds,
) {
  var laps = 0
  for frame in 0..frame_count(seconds) {
    if phase(tempo, pace, seconds, u16(frame + 1)) < phase(tempo, pace, seconds, u16(frame)) {
      laps += 1
    }
  }

  expect laps == cycles_per_loop(tempo, pace, seconds)
}
