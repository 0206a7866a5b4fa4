// An aftermath: the frames at which a condition holds, and those that follow soon after.
import ./geometry { Point }
import ./verdict { Verdict }

// Puts a tracked frame inside if it was, or if one of the `reach` frames before it was. Failing
// that, it's unknown if one of those is, since the condition may have held there unseen.
pub fn prolong(edit verdicts: [Verdict], frames: [Point?], reach: Size) {
  require verdicts.size == frames.size

  // Each is the first frame that's out of reach of the latest such verdict.
  var inside_until = 0, unknown_until = 0
  for at, frame in frames {
    if verdicts[at] == :inside { inside_until = at + reach + 1 }
    if verdicts[at] == :unknown { unknown_until = at + reach + 1 }
    verdicts[at] = if frame is none {
      :unknown
    } else if at < inside_until {
      :inside
    } else if at < unknown_until {
      :unknown
    } else {
      :outside
    }
  }
}

// ## What an aftermath is

pub spec fn aftermath_verdict(
  verdicts: [Verdict],
  frames: [Point?],
  at: Int,
  reach: Int,
) -> Verdict {
  require 0 <= at < verdicts.size, verdicts.size == frames.size

  if frames[at] is none { return :unknown }
  if is_recent(:inside, verdicts, at, reach) { return :inside }
  if is_recent(:unknown, verdicts, at, reach) { :unknown } else { :outside }
}

// Whether that's the verdict at `at`, or at most `reach` frames earlier.
spec fn is_recent(verdict: Verdict, verdicts: [Verdict], at: Int, reach: Int) -> Bool {
  require 0 <= at < verdicts.size

  any earlier in 0..=at { verdicts[earlier] == verdict and at - earlier <= reach }
}
