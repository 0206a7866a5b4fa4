// The reasoning about runs and breaks behind bouts.stet's claims.
part of bouts

// A whole stretch of unmarked frames is joined just if it's a short break.
proof fn gap_is_joined(marks: [Bool], start: Int, end: Int, max_break: Int) {
  require 0 <= start <= end <= marks.size, every at in start..end { not marks[at] }
  require start == 0 or marks[start - 1], end == marks.size or marks[end]
  claim every at in start..end {
    joined(marks, max_break)[at] == (0 < start and end < marks.size and end - start <= max_break)
  }
}

// A whole run is a bout just if it's long enough.
proof fn whole_run(marks: [Bool], start: Int, end: Int, limits: BoutLimits) {
  require 0 <= start <= end <= marks.size
  require every at in start..end { joined(marks, limits.max_break)[at] }
  require start == 0 or not joined(marks, limits.max_break)[start - 1]
  require end == marks.size or not joined(marks, limits.max_break)[end]
  claim every at in start..end {
    is_in_bout(marks, at, limits) == (end - start >= limits.min_frames)
  }
}

// A bout lies within a bout for as long as its own marks stay, whatever else is marked or joined.
proof fn bouts_grow(marks: [Bool], more: [Bool], at: Int, limits: BoutLimits, looser: BoutLimits) {
  require 0 <= at < marks.size, more.size == marks.size
  require looser.min_frames == limits.min_frames, looser.max_break >= limits.max_break
  require every each in 0..marks.size {
    if marks[each] and is_in_bout(marks, each, limits) { more[each] }
  }

  claim if is_in_bout(marks, at, limits) { is_in_bout(more, at, looser) }

  if not is_in_bout(marks, at, limits) { return }
  start = run_start(joined(marks, limits.max_break), at, true)
  end = run_end(joined(marks, limits.max_break), at, true)
  prove every each in start..end { joined(more, looser.max_break)[each] } by {
    if not marks[each] {
      before = run_start(marks, each, false) - 1
      after = run_end(marks, each, false)
      gap_is_joined(marks, before + 1, after, limits.max_break)
    }
  }
}

// Dropping the inside frames that are in no possible bout leaves the sure bouts as they were.
proof fn sure_bouts_remain(before: [Verdict], after: [Verdict], limits: BoutLimits) {
  require after.size == before.size
  require every at in 0..before.size {
    (after[at] == :inside) == (before[at] == :inside and is_in_bout(possibly(before), at, limits))
  }

  claim every at in 0..before.size {
    is_sure = is_in_bout(surely(before), at, limits)
    is_in_bout(surely(after), at, limits) == is_sure
      and if is_sure { is_in_bout(possibly(before), at, limits) }
  } by {
    prove every each in 0..before.size {
      if is_in_bout(surely(before), each, limits) { is_in_bout(possibly(before), each, limits) }
    }

    // None is lost, and none is gained.
    bouts_grow(surely(before), surely(after), at, limits, limits)
    bouts_grow(surely(after), surely(before), at, limits, limits)
  }
}

proof fn sure_bouts_are_flanked(verdicts: [Verdict], at: Int, limits: BoutLimits) {
  require 0 <= at < verdicts.size
  claim if is_in_bout(surely(verdicts), at, limits) { is_flanked(verdicts, at, limits.max_break) }
}
