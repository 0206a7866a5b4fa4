// What a track and its verdicts add up to.
part measurement_lemmas

import ./bouts { are_marked, is_break, show_their_bouts }
import ./condition { Condition }
import ./geometry { Point }
import ./track { Frames, Millihertz, Track, has_lost_frames, step_length }
import ./verdict { Verdict, is_vaguer }

pub data Measurement {
  inside: Size,
  outside: Size,
  unknown: Size,
  visits: Visits,
  distance: Int,  // in micrometers
}

pub data Visits {
  count: Size = 0,
  longest: Size = 0,  // the inside frames of the longest stay
  first_at: Size? = none,
}

// What ends a stay inside: an outside frame, or a break of more than `max_frames` frames in a row
// that aren't inside, whether they're outside or unknown.
pub type StayRule = until_outside | until_break(max_frames: Size)

// A mouse that's lost and found in a zone is taken to have stayed there. But it may have run a long
// way unseen, so two rests are only joined if they'd be one bout even then.
pub fn longest_visit_rule(condition: Condition, rate: Millihertz) -> StayRule {
  if condition.uses_speed() {
    :until_break(condition.max_break_frames(rate))
  } else {
    :until_outside
  }
}

// `rule` only affects the longest visit.
pub fn measure(frames: Frames, verdicts: [Verdict], rule: StayRule) -> Measurement {
  require verdicts.size == frames.size

  // The exact counts below imply this, but it's the promise that SPEC.md makes.
  claim result.inside + result.outside + result.unknown == frames.size
  claim result.inside == verdicts.count(each => each == :inside)
  claim result.outside == verdicts.count(each => each == :outside)
  claim result.unknown == verdicts.count(each => each == :unknown)
  claim result.distance == distance_before(frames, verdicts, frames.size)
  claim are_the_visits(verdicts, rule, result.visits)

  Measurement {
    inside: verdicts.count(each => each == :inside),
    outside: verdicts.count(each => each == :outside),
    unknown: verdicts.count(each => each == :unknown),
    visits: find_visits(verdicts, rule),
    distance: distance_inside(frames, verdicts),
  }
}

// Shorthand for the claims below, which are about what the real code returns.
spec fn totals_of(condition: Condition, track: Track) -> Measurement {
  measure(track.frames, condition.judge(track), longest_visit_rule(condition, track.rate))
}

// ## Visits

// The inside frames before `end`, counting back to the last one that ends a stay.
spec fn stay_before(verdicts: [Verdict], end: Int, rule: StayRule) -> Int {
  claim result >= 0

  if not (1 <= end <= verdicts.size) { return 0 }
  if rule is :until_outside and verdicts[end - 1] == :outside { return 0 }
  if rule is :until_break(max_frames) and break_before(verdicts, end) > max_frames { return 0 }
  stay_before(verdicts, end - 1, rule) + Int(verdicts[end - 1] == :inside)
}

// The frames before `end` since the last one that's inside.
spec fn break_before(verdicts: [Verdict], end: Int) -> Int {
  claim result >= 0
  claim if 0 <= end <= verdicts.size {
    result <= end
      and (result == end or verdicts[end - result - 1] == :inside)
      and every at in end - result..end { verdicts[at] != :inside }
  }

  if not (1 <= end <= verdicts.size) or verdicts[end - 1] == :inside { return 0 }
  break_before(verdicts, end - 1) + 1
}

// A visit begins at an inside frame that doesn't continue a stay. Here only an outside frame ends a
// stay, whatever the rule for `longest_visit`, or a flickering tracker would add visits.
spec fn visits_before(verdicts: [Verdict], end: Int) -> Int {
  range_list(0, end)
    .count(at => verdicts.get(at) == :inside and stay_before(verdicts, at, :until_outside) == 0)
}

spec fn are_the_visits(verdicts: [Verdict], rule: StayRule, visits: Visits) -> Bool {
  visits.count == visits_before(verdicts, verdicts.size)
    and (every end in 0..=verdicts.size { stay_before(verdicts, end, rule) <= visits.longest })
    and (any end in 0..=verdicts.size { stay_before(verdicts, end, rule) == visits.longest })
    and visits.first_at == verdicts.find(:inside)
}

// Each visit needs an inside frame, and each but the first needs the mouse to have left. This
// doesn't use `stay_before`, so it would catch a slip there that made up visits or time.
spec fn are_plausible(verdicts: [Verdict], visits: Visits) -> Bool {
  inside = verdicts.count(each => each == :inside)
  (visits.count > 0) == verdicts.has(:inside)
    and visits.count <= inside
    and visits.count <= verdicts.count(each => each == :outside) + 1
    and visits.longest <= inside
}

fn find_visits(verdicts: [Verdict], rule: StayRule) -> Visits {
  claim are_the_visits(verdicts, rule, result)
  claim are_plausible(verdicts, result)

  var visits = Visits { first_at: verdicts.find(:inside) }, is_visiting = false
  var length: Size = 0, break_start: Size = 0
  for at, verdict in verdicts {
    invariant is_visiting == (stay_before(verdicts, at, :until_outside) > 0)
    invariant length == stay_before(verdicts, at, rule)
    invariant at - break_start == break_before(verdicts, at)
    invariant visits.count == visits_before(verdicts, at)
    invariant every end in 0..=at { stay_before(verdicts, end, rule) <= visits.longest }
    invariant any end in 0..=at { stay_before(verdicts, end, rule) == visits.longest }
    invariant visits.count <= verdicts[..at].count(each => each == :outside) + Int(is_visiting)
    invariant visits.count > 0 or not is_visiting

    if verdict == :inside {
      if not is_visiting { visits.count += 1 }
      is_visiting = true
      length += 1
      break_start = at + 1
      visits.longest = max(visits.longest, length)
    } else {
      if verdict == :outside { is_visiting = false }
      has_ended = match rule {
        :until_outside => verdict == :outside
        :until_break(max_frames) => at + 1 - break_start > max_frames
      }

      if has_ended { length = 0 }
    }
  }

  visits
}

// ## The longest bout

// For bouts of stillness or movement, the longest stay is the most inside frames of one sure bout.
// For any other condition with a speed in it, every frame that isn't inside ends a stay.
pub proof fn longest_is_one_sure_bout(condition: Condition, track: Track) {
  require condition.uses_speed()
  claim if condition.sure_bouts(track) is some(in_bout) {
    is_fullest_bout(condition.verdicts(track), in_bout, totals_of(condition, track).visits.longest)
  } else {
    longest_visit_rule(condition, track.rate) == :until_break(0)
  }

  condition.shows_its_bouts(track)
  if condition.sure_bouts(track) is some(in_bout) {
    longest_stay_is_fullest_bout(
      condition.verdicts(track),
      in_bout,
      condition.max_break_frames(track.rate),
    )
  }
}

spec fn is_fullest_bout(verdicts: [Verdict], in_bout: [Bool], inside: Int) -> Bool {
  (every end in 0..=verdicts.size { bout_before(verdicts, in_bout, end) <= inside })
    and any end in 0..=verdicts.size { bout_before(verdicts, in_bout, end) == inside }
}

// The inside frames before `end`, counting back to the last frame that's in no bout.
spec fn bout_before(verdicts: [Verdict], in_bout: [Bool], end: Int) -> Int {
  claim result >= 0

  if not (1 <= end <= min(verdicts.size, in_bout.size)) or not in_bout[end - 1] { return 0 }
  bout_before(verdicts, in_bout, end - 1) + Int(verdicts[end - 1] == :inside)
}

// ## Distance

// The steps that lead from a tracked frame to the very next, if that's tracked and inside.
spec fn distance_before(frames: [Point?], verdicts: [Verdict], end: Int) -> Int {
  if not (2 <= end <= min(frames.size, verdicts.size)) { return 0 }
  earlier = distance_before(frames, verdicts, end - 1)
  if frames[end - 2] is some(from)
      and frames[end - 1] is some(to)
      and verdicts[end - 1] == :inside {
    earlier + geometry.distance(from, to)
  } else {
    earlier
  }
}

fn distance_inside(frames: Frames, verdicts: [Verdict]) -> Int {
  require verdicts.size == frames.size
  claim result == distance_before(frames, verdicts, frames.size)

  var total = 0
  for at, verdict in verdicts {
    if verdict == :inside and step_length(frames, at) is some(length) { total += length }
  }

  total
}

// ## Lost tracking

// Whatever is asked, losing frames never adds time inside or outside, distance or visits, and
// it never lengthens the longest stillness or movement. The longest visit to a place can grow,
// though, if all the frames between two visits are lost.
pub proof fn lost_tracking_adds_nothing(condition: Condition, damaged: Track, whole: Track) {
  require damaged.rate == whole.rate, has_lost_frames(damaged.frames, whole.frames)
  claim is_no_more(totals_of(condition, damaged), totals_of(condition, whole))
  claim if condition.uses_speed() {
    totals_of(condition, damaged).visits.longest <= totals_of(condition, whole).visits.longest
  }

  condition.gets_vaguer(damaged, whole)
  totals_shrink(
    damaged.frames,
    whole.frames,
    condition.verdicts(damaged),
    condition.verdicts(whole),
    condition.max_break_frames(whole.rate),
    whole.frames.size,
  )
}

spec fn is_no_more(less: Measurement, more: Measurement) -> Bool {
  less.inside <= more.inside
    and less.outside <= more.outside
    and less.distance <= more.distance
    and less.visits.count <= more.visits.count
}

// A visit that `clear` has begun may begin later in `vague`, so it's counted ahead of time.
proof fn totals_shrink(
  damaged: [Point?],
  whole: [Point?],
  vague: [Verdict],
  clear: [Verdict],
  max_break: Size,
  end: Int,
) {
  require has_lost_frames(damaged, whole),
    is_vaguer(vague, clear),
    0 <= end <= clear.size,
    clear.size == whole.size
  claim distance_before(damaged, vague, end) <= distance_before(whole, clear, end)
  claim vague[..end].count(each => each == :inside) <= clear[..end].count(each => each == :inside)
  claim vague[..end].count(each => each == :outside) <= clear[..end].count(each => each == :outside)
  claim visits_before(vague, end) + Int(
    stay_before(vague, end, :until_outside) == 0 and stay_before(clear, end, :until_outside) > 0
  ) <= visits_before(clear, end)
  claim break_before(vague, end) >= break_before(clear, end)
  claim every at in 0..=end {
    stay_before(vague, at, :until_break(max_break))
      <= stay_before(clear, at, :until_break(max_break))
  }

  if end > 0 {
    totals_shrink(damaged, whole, vague, clear, max_break, end - 1)
  }
}
