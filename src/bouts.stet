// Bouts: the stretches in which a condition held for long enough, apart from short breaks.
part bouts_lemmas

import ./geometry { Point }
import ./track { has_lost_frames }
import ./verdict { Verdict, is_vaguer, lost_frames_are_unknown }

// Both are numbers of frames.
pub data BoutLimits { min_frames: Int, max_break: Size }

// A bout is sure if it's found with every unknown frame taken as outside, and possible if it's
// found with them all taken as inside. Looking for one kind changes two sorts of frame:
// - `in_a_break` is the new verdict of a tracked frame in a break of such a bout.
// - `in_no_bout` is the new verdict of an inside frame that's in no such bout.
table BoutKind | in_a_break: Verdict | in_no_bout: Verdict {
  possible     | :unknown            | :outside
  sure         | :inside             | :unknown
}

// Whether that kind of bout takes the frame as inside.
fn BoutKind.takes(self, verdict: Verdict) -> Bool {
  if self == :sure { verdict == :inside } else { verdict != :outside }
}

// Leaves inside just the tracked frames of sure bouts. Any other frame is unknown if it was
// already, or if unknown frames could have put it in a bout.
pub fn keep_bouts(edit verdicts: [Verdict], frames: [Point?], limits: BoutLimits) {
  require verdicts.size == frames.size
  proved require lost_frames_are_unknown(frames, verdicts)
  claim every at in 0..verdicts.size {
    verdicts[at] == bout_verdict(old verdicts, frames, at, limits)
  }

  // A bout never reaches further than one break from frames that were known to be inside. This
  // doesn't use `bout_verdict`, so it would catch a slip there that made up freezing.
  claim every at in 0..verdicts.size {
    if verdicts[at] == :inside { is_flanked(old verdicts, at, limits.max_break) }
  } by {
    sure_bouts_are_flanked(old verdicts, at, limits)
  }

  // Possible bouts go first. Each sure bout lies within one, so it's still there to be found.
  settle_runs(edit verdicts, frames, limits, :possible)
  proof sure_bouts_remain(old verdicts, verdicts, limits)
  settle_runs(edit verdicts, frames, limits, :sure)
}

// Joins runs across short breaks to find that kind of bout, and changes verdicts as its row says.
fn settle_runs(edit verdicts: [Verdict], frames: [Point?], limits: BoutLimits, kind: BoutKind) {
  require verdicts.size == frames.size
  claim every at, was in old verdicts {
    is_bout = is_in_bout(kind.marks(old verdicts), at, limits)
    verdicts[at] == kind.settled(was, frames[at], is_bout)
  }

  spec marks = kind.marks(verdicts)
  spec runs = joined(marks, limits.max_break)
  var start = skip_while(verdicts, 0, each => not kind.takes(each)), next = start
  while next < verdicts.size {
    decreases verdicts.size - next
    invariant start <= next <= verdicts.size
    invariant if next < verdicts.size { marks[next] } else { start == next }
    invariant start == 0 or start == verdicts.size or not runs[start - 1]
    invariant every at in start..next { runs[at] }
    invariant every at in start..verdicts.size { verdicts[at] == (old verdicts)[at] }
    invariant every at in 0..start {
      verdicts[at] == kind.settled((old verdicts)[at], frames[at], is_in_bout(marks, at, limits))
    }

    end = skip_while(verdicts, next, each => kind.takes(each))
    next = skip_while(verdicts, end, each => not kind.takes(each))
    proof gap_is_joined(marks, end, next, limits.max_break)
    if next < verdicts.size and next - end <= limits.max_break { continue }

    // The frames from `start` to `end` are one whole run, with its breaks.
    proof whole_run(marks, start, end, limits)
    if end - start < limits.min_frames {
      for at in start..end {
        if verdicts[at] == :inside { verdicts[at] = kind.in_no_bout }
      }
    } else if limits.max_break > 0 {
      for at in start..end {
        if not kind.takes(verdicts[at]) and frames[at] is not none {
          verdicts[at] = kind.in_a_break
        }
      }
    }

    start = next
  }
}

spec fn BoutKind.marks(self, verdicts: [Verdict]) -> [Bool] {
  claim result.size == verdicts.size and every at, each in verdicts { result[at] == @takes(each) }

  if self == :sure { surely(verdicts) } else { possibly(verdicts) }
}

spec fn BoutKind.settled(self, was: Verdict, frame: Point?, is_bout: Bool) -> Verdict {
  if is_bout and not @takes(was) and frame is not none { return @in_a_break }
  if not is_bout and was == :inside { @in_no_bout } else { was }
}

fn skip_while(verdicts: [Verdict], from: Size, holds: pure fn(Verdict) -> Bool) -> Size {
  require from <= verdicts.size
  claim from <= result <= verdicts.size and every at in from..result { holds(verdicts[at]) }
  claim result == verdicts.size or not holds(verdicts[result])

  var at = from
  while at < verdicts.size and holds(verdicts[at]) { at += 1 }
  at
}

// ## What a bout is

pub spec fn bout_verdict(
  verdicts: [Verdict],
  frames: [Point?],
  at: Int,
  limits: BoutLimits,
) -> Verdict {
  require 0 <= at < verdicts.size, verdicts.size == frames.size

  if frames[at] is none { return :unknown }
  if is_in_bout(surely(verdicts), at, limits) { return :inside }
  if is_in_bout(possibly(verdicts), at, limits) or verdicts[at] == :unknown { return :unknown }
  :outside
}

// These mark the inside frames, with each unknown one taken as outside, or as inside.
spec fn surely(verdicts: [Verdict]) -> [Bool] { verdicts.map(each => each == :inside) }
spec fn possibly(verdicts: [Verdict]) -> [Bool] { verdicts.map(each => each != :outside) }

spec fn is_in_bout(marks: [Bool], at: Int, limits: BoutLimits) -> Bool {
  require 0 <= at < marks.size

  runs = joined(marks, limits.max_break)
  runs[at] and run_end(runs, at, true) - run_start(runs, at, true) >= limits.min_frames
}

spec fn joined(marks: [Bool], max_break: Int) -> [Bool] {
  claim result.size == marks.size
  claim every at in 0..marks.size {
    if marks[at] or max_break == 0 { result[at] == marks[at] }
  }

  range_list(0, marks.size).map(at => marks[at] or is_in_short_break(marks, at, max_break))
}

// Frames before the first run or after the last are no break.
spec fn is_in_short_break(marks: [Bool], at: Int, max_break: Int) -> Bool {
  require 0 <= at < marks.size

  start = run_start(marks, at, false)
  end = run_end(marks, at, false)
  0 < start and end < marks.size and end - start <= max_break
}

spec fn is_flanked(verdicts: [Verdict], at: Int, max_break: Int) -> Bool {
  require 0 <= at < verdicts.size

  any before in 0..=at {
    any after in at..verdicts.size {
      verdicts[before] == :inside and verdicts[after] == :inside and after - before - 1 <= max_break
    }
  }
}

// Marks each frame that lies in a sure bout, even a lost one.
pub spec fn sure_bouts(verdicts: [Verdict], limits: BoutLimits) -> [Bool] {
  claim result.size == verdicts.size

  range_list(0, verdicts.size).map(at => is_in_bout(surely(verdicts), at, limits))
}

// How far back from `at` the frames all have that mark.
spec fn run_start(marks: [Bool], at: Int, mark: Bool) -> Int {
  require 0 <= at <= marks.size
  claim 0 <= result <= at and every each in result..at { marks[each] == mark }
  claim result == 0 or marks[result - 1] != mark

  if at > 0 and marks[at - 1] == mark { run_start(marks, at - 1, mark) } else { at }
}

spec fn run_end(marks: [Bool], at: Int, mark: Bool) -> Int {
  require 0 <= at <= marks.size
  decreases marks.size - at
  claim at <= result <= marks.size and every each in at..result { marks[each] == mark }
  claim result == marks.size or marks[result] != mark

  if at == marks.size or marks[at] != mark { return at }
  run_end(marks, at + 1, mark)
}

// ## What follows from that

// Knowing less about some frames can't make a bout, or rule one out.
pub proof fn bouts_get_vaguer(
  damaged: [Point?],
  whole: [Point?],
  vague: [Verdict],
  clear: [Verdict],
  at: Int,
  limits: BoutLimits,
) {
  require has_lost_frames(damaged, whole), is_vaguer(vague, clear)
  require 0 <= at < clear.size, clear.size == whole.size
  claim bout_verdict(vague, damaged, at, limits) == :unknown
    or bout_verdict(vague, damaged, at, limits) == bout_verdict(clear, whole, at, limits)

  // Each of these kinds of bout lies within the next.
  bouts_grow(surely(vague), surely(clear), at, limits, limits)
  bouts_grow(surely(clear), possibly(clear), at, limits, limits)

  // So a frame that's in no possible bout of `vague` is in none of `clear`.
  bouts_grow(possibly(clear), possibly(vague), at, limits, limits)
}

pub proof fn longer_breaks_keep_bouts(
  verdicts: [Verdict],
  frames: [Point?],
  limits: BoutLimits,
  looser: BoutLimits,
) {
  require verdicts.size == frames.size
  require looser.min_frames == limits.min_frames, looser.max_break >= limits.max_break
  claim every at in 0..frames.size {
    if bout_verdict(verdicts, frames, at, limits) == :inside {
      bout_verdict(verdicts, frames, at, looser) == :inside
    }
  } by {
    bouts_grow(surely(verdicts), surely(verdicts), at, limits, looser)
  }
}

// The bouts can be read back from the verdicts: each inside frame is in one, and the next inside
// frame is in the same one just if it follows within `max_break` frames.
pub spec fn show_their_bouts(verdicts: [Verdict], in_bout: [Bool], max_break: Int) -> Bool {
  in_bout.size == verdicts.size
    and (every at in 0..verdicts.size {
      if verdicts[at] == :inside { in_bout[at] }
    })
    and every start in 1..verdicts.size {
      every end in start..verdicts.size {
        if is_break(verdicts, start, end) {
          are_marked(in_bout, start, end) == (end - start <= max_break)
        }
      }
    }
}

pub spec fn is_break(verdicts: [Verdict], start: Int, end: Int) -> Bool {
  1 <= start <= end < verdicts.size
    and verdicts[start - 1] == :inside
    and verdicts[end] == :inside
    and every at in start..end { verdicts[at] != :inside }
}

pub spec fn are_marked(marks: [Bool], start: Int, end: Int) -> Bool {
  0 <= start and end <= marks.size and every at in start..end { marks[at] }
}

pub proof fn sure_bouts_show(
  of: [Verdict],
  frames: [Point?],
  limits: BoutLimits,
  verdicts: [Verdict],
) {
  require lost_frames_are_unknown(frames, of), verdicts.size == of.size
  require every at in 0..of.size { verdicts[at] == bout_verdict(of, frames, at, limits) }
  claim show_their_bouts(verdicts, sure_bouts(of, limits), limits.max_break)

  in_bout = sure_bouts(of, limits)
  prove every start in 1..verdicts.size {
    every end in start..verdicts.size {
      if is_break(verdicts, start, end) {
        are_marked(in_bout, start, end) == (end - start <= limits.max_break)
      }
    }
  } by {
    if end - start > limits.max_break and are_marked(in_bout, start, end) {
      prove every at in start..end {
        in_bout[at] and verdicts[at] != :inside and not surely(of)[at]
      }
    }
  }
}
