// Bouts: the stretches in which a condition held for long enough.
import ./verdict { Verdict, is_vaguer }

// Leaves inside only the runs of at least `min_frames`. A shorter run becomes outside, or unknown
// if the unknown frames around it could have made it long enough.
pub fn keep_bouts(edit verdicts: [Verdict], min_frames: Int) {
  claim every at in 0..verdicts.size { verdicts[at] == bout_verdict(old verdicts, at, min_frames) }

  // A bout never takes in a frame that was unknown or outside.
  claim only_inside_frames_changed(old verdicts, verdicts)

  demote_short_runs(edit verdicts, min_frames, each => each != :outside, :outside)
  demote_short_runs(edit verdicts, min_frames, each => each == :inside, :unknown)
}

// Gives a new verdict to the inside frames of each run that's shorter than `min_frames`.
fn demote_short_runs(
  edit verdicts: [Verdict],
  min_frames: Int,
  is_in_run: pure fn(Verdict) -> Bool,
  demoted: Verdict,
) {
  proved require is_in_run(:inside)
  claim only_inside_frames_changed(old verdicts, verdicts)
  claim every at, was in old verdicts {
    is_short = run_length(old verdicts, at, is_in_run) < min_frames
    verdicts[at] == if was == :inside and is_short { demoted } else { was }
  }

  var start: Size = 0
  for end in 0..=verdicts.size {
    invariant start <= end
    invariant start == 0 or not is_in_run((old verdicts)[start - 1])
    invariant every at in start..end { is_in_run((old verdicts)[at]) }
    invariant every at, was in old verdicts {
      is_short = at < start and run_length(old verdicts, at, is_in_run) < min_frames
      verdicts[at] == if was == :inside and is_short { demoted } else { was }
    }

    if end < verdicts.size and is_in_run(verdicts[end]) { continue }

    // The frames from `start` to `end` are one whole run.
    prove every at in start..end { run_length(old verdicts, at, is_in_run) == end - start }
    if end - start < min_frames {
      for at in start..end {
        if verdicts[at] == :inside { verdicts[at] = demoted }
      }
    }

    start = end + 1
  }
}

// ## What a bout is

pub spec fn bout_verdict(verdicts: [Verdict], at: Int, min_frames: Int) -> Verdict {
  require 0 <= at < verdicts.size

  if verdicts[at] != :inside { return verdicts[at] }
  if run_length(verdicts, at, each => each == :inside) >= min_frames { return :inside }
  if run_length(verdicts, at, each => each != :outside) >= min_frames { :unknown } else { :outside }
}

pub spec fn only_inside_frames_changed(before: [Verdict], after: [Verdict]) -> Bool {
  after.size == before.size
    and every at in 0..before.size { before[at] == :inside or after[at] == before[at] }
}

// The length of the unbroken run that frame `at` is in.
spec fn run_length(verdicts: [Verdict], at: Int, is_in_run: fn(Verdict) -> Bool) -> Int {
  require 0 <= at < verdicts.size

  run_end(verdicts, at, is_in_run) - run_start(verdicts, at, is_in_run)
}

spec fn run_start(verdicts: [Verdict], at: Int, is_in_run: fn(Verdict) -> Bool) -> Int {
  require 0 <= at <= verdicts.size
  claim 0 <= result <= at and every each in result..at { is_in_run(verdicts[each]) }
  claim result == 0 or not is_in_run(verdicts[result - 1])

  if at > 0 and is_in_run(verdicts[at - 1]) { run_start(verdicts, at - 1, is_in_run) } else { at }
}

spec fn run_end(verdicts: [Verdict], at: Int, is_in_run: fn(Verdict) -> Bool) -> Int {
  require 0 <= at <= verdicts.size
  decreases verdicts.size - at
  claim at <= result <= verdicts.size and every each in at..result { is_in_run(verdicts[each]) }
  claim result == verdicts.size or not is_in_run(verdicts[result])

  if at == verdicts.size or not is_in_run(verdicts[at]) { return at }
  run_end(verdicts, at + 1, is_in_run)
}

// Knowing less about some frames can't make a bout, or rule one out.
pub proof fn bouts_get_vaguer(vague: [Verdict], clear: [Verdict], at: Int, min_frames: Int) {
  require is_vaguer(vague, clear), 0 <= at < clear.size
  claim bout_verdict(vague, at, min_frames) == :unknown
    or bout_verdict(vague, at, min_frames) == bout_verdict(clear, at, min_frames)
}
