// The verdicts of an `after`: the frames at which a condition holds, and those that follow soon
// after.
import ./geometry { Point }
import ./track { has_lost_frames }
import ./verdict { Verdict, is_vaguer }

// Puts a tracked frame inside if it was, or if one of the `reach` frames before it was. Failing
// that, it's unknown if one of those is, since the condition may have held there unseen.
pub fn judge_after(edit verdicts: [Verdict], frames: [Point?], reach: Size) {
  require verdicts.size == frames.size
  claim every at in 0..verdicts.size {
    verdicts[at] == after_verdict(old verdicts, frames, at, reach)
  }

  // Each is the first frame that's out of reach of the latest such verdict.
  var inside_until = 0, unknown_until = 0
  for at, frame in frames {
    invariant is_end_of_reach(inside_until, :inside, old verdicts, at, reach)
    invariant is_end_of_reach(unknown_until, :unknown, old verdicts, at, reach)

    if verdicts[at] == :inside { inside_until = at + reach + 1 }
    if verdicts[at] == :unknown { unknown_until = at + reach + 1 }
    verdicts[at] = if frame is none {
      :unknown
    } else if at < inside_until {
      :inside
    } else if at < unknown_until {
      :unknown
    } else {
      :outside
    }
  }
}

// `until` is just out of reach of the last such verdict before `end`, or is 0 if there's none.
spec fn is_end_of_reach(
  until: Int,
  verdict: Verdict,
  verdicts: [Verdict],
  end: Int,
  reach: Int,
) -> Bool {
  last = until - reach - 1
  end <= verdicts.size
    and (until == 0 or (0 <= last < end and verdicts[last] == verdict))
    and every at in 0..end {
      if verdicts[at] == verdict { at <= last }
    }
}

// ## What an `after` is

pub spec fn after_verdict(verdicts: [Verdict], frames: [Point?], at: Int, reach: Int) -> Verdict {
  require 0 <= at < verdicts.size, verdicts.size == frames.size

  if frames[at] is none { return :unknown }
  if is_recent(:inside, verdicts, at, reach) { return :inside }
  if is_recent(:unknown, verdicts, at, reach) { :unknown } else { :outside }
}

// Whether that's the verdict at `at`, or at most `reach` frames earlier.
spec fn is_recent(verdict: Verdict, verdicts: [Verdict], at: Int, reach: Int) -> Bool {
  require 0 <= at < verdicts.size

  any earlier in 0..=at { verdicts[earlier] == verdict and at - earlier <= reach }
}

// ## What follows from that

// Knowing less about some frames can't put a frame inside an `after`, or outside it.
pub proof fn after_gets_vaguer(
  damaged: [Point?],
  whole: [Point?],
  vague: [Verdict],
  clear: [Verdict],
  at: Int,
  reach: Int,
) {
  require has_lost_frames(damaged, whole), is_vaguer(vague, clear)
  require 0 <= at < clear.size, clear.size == whole.size
  claim after_verdict(vague, damaged, at, reach) == :unknown
    or after_verdict(vague, damaged, at, reach) == after_verdict(clear, whole, at, reach)
}
