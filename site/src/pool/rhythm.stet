// Fits each wave's rhythm to the loop, so that all of them repeat together. Time is counted in
// whole frames, which leaves no rounding to open a seam.

pub const frames_per_second = 30

// A faster wave would flicker, since it would have fewer than 20 frames to a cycle.
const most_cycles_per_minute = 90

pub type LoopSeconds = Int where 2 <= it <= 30

// The rhythm that someone gives a ripple, in cycles a minute.
pub type Tempo = Int where 1 <= it <= most_cycles_per_minute

// A wave is asked for this share of its tempo.
pub type PacePercent = Int where 25 <= it <= 200 and it % 5 == 0

pub fn frame_count(seconds: LoopSeconds) -> Int { seconds * frames_per_second }
pub fn most_cycles(seconds: LoopSeconds) -> Int { most_cycles_per_minute * seconds / 60 }

// The count of cycles that a wave asks for before it's nudged, to two places as the page shows it.
pub fn asked_cycles(tempo: Tempo, pace: PacePercent, seconds: LoopSeconds) -> F64 {
  (F64(tempo * pace * seconds) / 6000.0).round_to(2)
}

// A wave has to move, and mustn't flicker.
spec fn is_allowed(cycles: Int, seconds: Int) -> Bool {
  cycles >= 1 and cycles * 60 <= 90 * seconds
}

// How far a count is from the one that was asked for, in six-thousandths of a cycle.
spec fn miss(cycles: Int, tempo: Int, pace: Int, seconds: Int) -> Int {
  max(cycles * 60 * 100 - tempo * pace * seconds, tempo * pace * seconds - cycles * 60 * 100)
}

// The allowed count of cycles that's nearest the one asked for. A tie goes to the slower count.
pub fn cycles_per_loop(tempo: Tempo, pace: PacePercent, seconds: LoopSeconds) -> Int {
  claim is_allowed(result, seconds)
  claim every other: Int {
    if is_allowed(other, seconds) {
      miss(result, tempo, pace, seconds) <= miss(other, tempo, pace, seconds)
    }
  }

  claim every slower in 1..result {
    miss(result, tempo, pace, seconds) < miss(slower, tempo, pace, seconds)
  }

  // This is the only rounding, so the paced rhythm needn't be a whole number a minute.
  nearest = (tempo * pace * seconds + 2999) / 6000
  nearest.clamp(1, most_cycles(seconds))
}

// At 100%, a wave gets the count that its rhythm alone asks for.
pub proof fn full_pace_changes_nothing(tempo: Tempo, seconds: LoopSeconds) {
  claim cycles_per_loop(tempo, 100, seconds)
    == max(1, min((tempo * seconds + 29) / 60, 90 * seconds / 60))
}

// Setting the pace does just what multiplying the rhythm by hand would.
pub proof fn pace_multiplies(
  tempo: Tempo,
  pace: PacePercent,
  by_hand: Tempo,
  seconds: LoopSeconds,
) {
  require by_hand * 100 == tempo * pace
  claim cycles_per_loop(tempo, pace, seconds) == cycles_per_loop(by_hand, 100, seconds)
}

// Someone who lowers the pace to calm a pool never makes a wave livelier.
pub proof fn lower_pace_is_never_faster(
  tempo: Tempo,
  lower: PacePercent,
  pace: PacePercent,
  seconds: LoopSeconds,
) {
  require lower <= pace
  claim cycles_per_loop(tempo, lower, seconds) <= cycles_per_loop(tempo, pace, seconds)
}

// How far through its cycle a wave is at a frame, where a whole cycle is `frame_count(seconds)`.
pub fn phase(tempo: Tempo, pace: PacePercent, seconds: LoopSeconds, frame: u16) -> Int {
  claim 0 <= result < frame_count(seconds)

  cycles_per_loop(tempo, pace, seconds) * Int(frame) % frame_count(seconds)
}

// One loop later, every wave is exactly where it was.
pub proof fn phase_repeats(
  tempo: Tempo,
  pace: PacePercent,
  seconds: LoopSeconds,
  frame: u16,
  later: u16,
) {
  require later == frame + frame_count(seconds)
  claim phase(tempo, pace, seconds, later) == phase(tempo, pace, seconds, frame)
}

// No wave ever jumps. The step from the last frame to the first is the same as every other step.
pub proof fn phase_never_jumps(
  tempo: Tempo,
  pace: PacePercent,
  seconds: LoopSeconds,
  frame: u16,
  next: u16,
) {
  require frame < frame_count(seconds), next == (frame + 1) % frame_count(seconds)
  claim phase(tempo, pace, seconds, next)
    == (phase(tempo, pace, seconds, frame) + cycles_per_loop(tempo, pace, seconds))
      % frame_count(seconds)
}

// The loop's last few frames, and then each of its frames once. The first isn't repeated at the
// end, where it would show twice in a row.
pub fn frames_to_record(seconds: LoopSeconds, run_up: Size) -> List<u16> {
  require run_up <= frame_count(seconds)
  claim result.size == run_up + frame_count(seconds)
  claim every frame in 0..frame_count(seconds) { result[run_up + frame] == frame }
  claim every at in 0..run_up { result[at] == frame_count(seconds) - run_up + at }

  count = frame_count(seconds)
  List.filled_by(run_up + count, at => u16((at - run_up).floor_mod(count)))
}
