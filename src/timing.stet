// Turns times into numbers of frames, at a track's own rate.
import ./bouts { BoutLimits }
import ./track { Millihertz }

pub type Milliseconds = Int where 0 <= it <= 10_000_000_000

pub fn bout_limits(
  at_least: Milliseconds,
  max_break: Milliseconds,
  rate: Millihertz,
) -> BoutLimits {
  BoutLimits {
    min_frames: frames_lasting(at_least, rate),
    max_break: frames_within(max_break, rate),
  }
}

// The fewest frames that last at least this long.
fn frames_lasting(time: Milliseconds, rate: Millihertz) -> Int {
  claim (result - 1) * 1_000_000 < time * rate <= result * 1_000_000

  (time * rate).ceil_div(1_000_000)
}

// The most frames that last at most this long.
pub fn frames_within(time: Milliseconds, rate: Millihertz) -> Size {
  claim result * 1_000_000 <= time * rate < (result + 1) * 1_000_000

  time * rate / 1_000_000
}

// The nearest whole number of steps, with halves rounded up, and at least 1.
pub fn steps_in(time: Milliseconds, rate: Millihertz) -> Size {
  claim result >= 1 and time * rate < result * 1_000_000 + 500_000
  claim result == 1 or result * 1_000_000 - 500_000 <= time * rate

  max((time * rate + 500_000) / 1_000_000, 1)
}
