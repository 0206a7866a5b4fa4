// Bouts: the stretches in which a condition held for long enough.
import ./verdict { Verdict }

// Leaves inside only the runs of at least `min_frames`. A shorter run becomes outside, or unknown
// if the unknown frames around it could have made it long enough.
pub fn keep_bouts(edit verdicts: [Verdict], min_frames: Int) {
  // A bout never takes in a frame that was unknown or outside.
  claim only_inside_frames_changed(old verdicts, verdicts)

  demote_short_runs(edit verdicts, min_frames, each => each != :outside, :outside)
  demote_short_runs(edit verdicts, min_frames, each => each == :inside, :unknown)
}

pub spec fn only_inside_frames_changed(before: [Verdict], after: [Verdict]) -> Bool {
  after.size == before.size
    and every at in 0..before.size { before[at] == :inside or after[at] == before[at] }
}

// Gives a new verdict to the inside frames of each run that's shorter than `min_frames`.
fn demote_short_runs(
  edit verdicts: [Verdict],
  min_frames: Int,
  is_in_run: fn(Verdict) -> Bool,
  demoted: Verdict,
) {
  claim only_inside_frames_changed(old verdicts, verdicts)

  var start: Size = 0
  for end in 0..=verdicts.size {
    if end < verdicts.size and is_in_run(verdicts[end]) { continue }
    if end - start < min_frames {
      for at in start..end {
        if verdicts[at] == :inside { verdicts[at] = demoted }
      }
    }

    start = end + 1
  }
}
