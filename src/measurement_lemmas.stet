// Why the longest stay is the fullest sure bout, although it's found from the verdicts alone.
part of measurement

proof fn longest_stay_is_fullest_bout(verdicts: [Verdict], in_bout: [Bool], max_break: Size) {
  require show_their_bouts(verdicts, in_bout, max_break)
  claim every visits: Visits {
    if are_the_visits(verdicts, :until_break(max_break), visits) {
      is_fullest_bout(verdicts, in_bout, visits.longest)
    }
  } by {
    prove every end in 0..=verdicts.size {
      bout_before(verdicts, in_bout, end) <= visits.longest
    } by {
      start = end - break_before(verdicts, end)
      counts_agree(verdicts, in_bout, max_break, start)
    }
  }
}

// Just after an inside frame, the stay and the bout have the same inside frames.
proof fn counts_agree(verdicts: [Verdict], in_bout: [Bool], max_break: Size, end: Int) {
  require show_their_bouts(verdicts, in_bout, max_break)
  require 0 <= end <= verdicts.size, end == 0 or verdicts[end - 1] == :inside
  decreases end
  claim stay_before(verdicts, end, :until_break(max_break)) == bout_before(verdicts, in_bout, end)

  if end == 0 { return }
  start = end - 1 - break_before(verdicts, end - 1)
  counts_agree(verdicts, in_bout, max_break, start)
  counts_across_break(verdicts, in_bout, max_break, start, end - 1)
}

// Until the next inside frame, each count either stays as it is or drops to 0.
proof fn counts_across_break(
  verdicts: [Verdict],
  in_bout: [Bool],
  max_break: Size,
  start: Int,
  end: Int,
) {
  require 0 <= start <= end <= verdicts.size, in_bout.size == verdicts.size
  require break_before(verdicts, end) == end - start
  decreases end
  claim stay_before(verdicts, end, :until_break(max_break))
    == if end - start <= max_break {
      stay_before(verdicts, start, :until_break(max_break))
    } else {
      0
    }

  claim bout_before(verdicts, in_bout, end)
    == if are_marked(in_bout, start, end) { bout_before(verdicts, in_bout, start) } else { 0 }

  if start < end {
    counts_across_break(verdicts, in_bout, max_break, start, end - 1)
  }
}
