// Finds a condition's verdicts on a track.
part of condition

// Returns a verdict for each frame.
pub fn Condition.judge(self, track: Track) -> List<Verdict> {
  claim result == @verdicts(track)
  claim lost_frames_are_unknown(track.frames, result)
  claim if @rule.value is :still(_, over) {
    unknown_just_without_an_interval(track.frames, steps_in(over, track.rate), result)
  }

  claim terminates

  // allow(deep-input): a part is smaller than its whole, so `max_size` limits the depth.
  match @rule.value {
    :in_zone(zone) => judge_positions(track, (_, point) => zone.value.contains(point))
    :near_wall(zone, within) =>
      judge_positions(track, (_, point) => zone.value.is_near_outline(point, within))
    :window(from, to) =>
      judge_positions(track, (at, _) => from * track.rate <= at * 1_000_000 < to * track.rate)
    :still(below, over) => judge_stillness(track, below, steps_in(over, track.rate))
    :bouts(part, at_least, max_break) => {
      var verdicts = part.judge(track)
      keep_bouts(edit verdicts, track.frames, bout_limits(at_least, max_break, track.rate))
      verdicts
    }
    :after(part, lasting) => {
      var verdicts = part.judge(track)
      judge_after(edit verdicts, track.frames, frames_within(lasting, track.rate))
      verdicts
    }
    :opposite(part) => part.judge(track).map(each => verdict.opposite(each))
    :both(a, b) => {
      (first, second) = judge_pair(a, b, track)
      List.filled_by(first.size, at => verdict.both(first[at], second[at]))
    }
    :either(a, b) => {
      (first, second) = judge_pair(a, b, track)
      List.filled_by(first.size, at => verdict.either(first[at], second[at]))
    }
  }
}

fn judge_pair(a: Condition, b: Condition, track: Track) -> (List<Verdict>, List<Verdict>) {
  claim lost_frames_are_unknown(track.frames, result.0)
  claim lost_frames_are_unknown(track.frames, result.1)
  claim (result.0 == a.verdicts(track) and result.1 == b.verdicts(track))
    or (result.0 == b.verdicts(track) and result.1 == a.verdicts(track))

  if goes_first(a, b) { (a.judge(track), b.judge(track)) } else { (b.judge(track), a.judge(track)) }
}

inline fn judge_positions(track: Track, holds: fn(Size, Point) -> Bool) -> List<Verdict> {
  List.filled_by(track.frames.size, at => {
    if track.frames[at] is some(point) { Verdict.of(holds(at, point)) } else { Verdict.unknown }
  })
}

fn judge_stillness(track: Track, below: Speed, steps: Size) -> List<Verdict> {
  claim unknown_just_without_an_interval(track.frames, steps, result)

  // How far the mouse goes in an interval at that speed. The product may not fit in an Int.
  reach = (i128(below) * 1000 * steps + track.rate - 1) / track.rate
  limit = Int(min(reach, geometry.beyond_reach))
  List.filled_by(track.frames.size, at => {
    (from, to) = interval_ends(track.frames, at, steps) else return Verdict.unknown
    Verdict.of(geometry.is_closer(from, to, limit))
  })
}

// ## The memory that it takes

// The larger goes first, so that only about ten lists are ever held at once, however deeply
// conditions are nested. `judge_pair` and `peak_lists` both have to follow this order.
fn goes_first(part: Condition, other: Condition) -> Bool { part.size >= other.size }

// The most lists of verdicts that `judge` holds at once, which is the memory that a measurement
// reserves. Nothing proves it, so it has to change whenever `judge` or `judge_pair` does.
pub fn Condition.peak_lists(self) -> Size {
  // allow(deep-input): a part is smaller than its whole, so `max_size` limits the depth.
  match @rule.value {
    :in_zone(_) | :near_wall(_, _) | :window(_, _) | :still(_, _) => 1
    :bouts(part, _, _) | :after(part, _) => part.peak_lists()
    :opposite(part) => max(part.peak_lists(), 2)
    :both(a, b) | :either(a, b) => {
      (first, second) = if goes_first(a, b) { (a, b) } else { (b, a) }
      max(max(first.peak_lists(), 1 + second.peak_lists()), 3)
    }
  }
}
