// Works out roughly how long a recording has left, from its speed so far.

// The first frames have to wait for the workers to start, so the speed is taken from when they're
// done.
data Mark { time: Duration, done: Int }

pub type Countdown { total: Int, first: Mark? = none }

pub fn Countdown.new(total: Int) -> Countdown { Countdown { total } }

// Notes that `done` frames were finished by `time`. Gives none until there's a speed to go by.
pub fn Countdown.left_at(edit self, time: Duration, done: Int) -> Duration? {
  if @first is some(first) {
    return (time - first.time) * (@total - done) / (done - first.done)
  }

  @first = Mark { time, done }
  none
}

pub fn in_words(left: Duration) -> Text {
  seconds = max(5, left.round_up(5s).seconds())
  if seconds < 60 { return "About {seconds} seconds left." }
  "About {((left + 30s) / 1m).with_noun("minute", "minutes")} left."
}

test "the time left goes by the speed since the first frames" {
  var countdown = Countdown(90)
  expect countdown.left_at(50s, 3) is none
  expect countdown.left_at(56s, 6) == 168s
  expect countdown.left_at(80s, 33) == 57s
  expect countdown.left_at(99s, 90) == 0s
}

test "the time left is put in round figures" {
  (left, words) = each(
    (0s, "5 seconds"),
    (41s, "45 seconds"),
    (56s, "1 minute"),
    (89s, "1 minute"),
    (90s, "2 minutes"),
    (11m, "11 minutes"),
  )
  expect in_words(left) == "About {words} left."
}
