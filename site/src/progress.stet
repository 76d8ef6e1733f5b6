// How far the recording that's under way has got.
import ./countdown { Countdown }

// This goes from 0 to 1.
pub var share = 0.0

// This is none until the recording has a speed to go by.
pub var time_left: Duration? = none

pub type Tally { total: Int, began: MonotonicTime, countdown: Countdown }

pub fn Tally.new(total: Int) -> Tally {
  Tally { total, began: Clock.monotonic(), countdown: Countdown(total) }
}

// Shows that this many of the frames are done.
pub fn Tally.show(edit self, done: Int) {
  progress.share = F64(done) / F64(@total)
  progress.time_left = @countdown.left_at(Clock.monotonic() - @began, done)
}

pub fn clear() {
  @share = 0.0
  @time_left = none
}
