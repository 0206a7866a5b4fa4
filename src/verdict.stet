// What's known about a condition at one frame.
import json { Json }
import ./geometry { Point }

pub type Verdict = inside | outside | unknown
pub Verdict is Json

pub fn Verdict.of(holds: Bool) -> Verdict {
  if holds { :inside } else { :outside }
}

pub table opposite(verdict: Verdict) -> Verdict {
  :inside  => :outside
  :outside => :inside
  :unknown => :unknown
}

// An unknown side leaves the answer unknown, unless the other side settles it.
pub table both(a: Verdict, b: Verdict) -> Verdict {
  :inside  | :inside  => :inside
  :outside | _        => :outside
  _        | :outside => :outside
  _        | _        => :unknown
}

pub table either(a: Verdict, b: Verdict) -> Verdict {
  :outside | :outside => :outside
  :inside  | _        => :inside
  _        | :inside  => :inside
  _        | _        => :unknown
}

// The order of two conditions doesn't matter, and "not both" is "one or the other isn't".
claim every a: Verdict, b: Verdict { both(a, b) == both(b, a) and either(a, b) == either(b, a) }
claim every a: Verdict, b: Verdict { opposite(both(a, b)) == either(opposite(a), opposite(b)) }

// Claims about conditions use these tables, so this says what they mean without reading them.
claim every a: Verdict, b: Verdict {
  (both(a, b) == :inside) == (a == :inside and b == :inside)
    and (both(a, b) == :outside) == (a == :outside or b == :outside)
    and (either(a, b) == :inside) == (a == :inside or b == :inside)
    and (either(a, b) == :outside) == (a == :outside and b == :outside)
}

claim every a: Verdict {
  (opposite(a) == :inside) == (a == :outside) and (opposite(a) == :outside) == (a == :inside)
}

// Each verdict of `vague` is either unknown or the same as in `clear`.
pub spec fn is_vaguer(vague: [Verdict], clear: [Verdict]) -> Bool {
  vague.size == clear.size
    and every at in 0..clear.size { vague[at] == :unknown or vague[at] == clear[at] }
}

pub spec fn lost_frames_are_unknown(frames: [Point?], verdicts: [Verdict]) -> Bool {
  verdicts.size == frames.size and every at in 0..frames.size {
    if frames[at] is none { verdicts[at] == :unknown }
  }
}
