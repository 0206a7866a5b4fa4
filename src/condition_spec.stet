// What each condition means. These are only for claims, and are kept apart from the code in
// condition_judging.stet so that one slip can't change both.
part of condition

// A verdict for each frame, as README.md describes it.
pub spec fn Condition.verdicts(self, track: Track) -> [Verdict] {
  claim result.size == track.frames.size
  claim lost_frames_are_unknown(track.frames, result)

  frames = range_list(0, track.frames.size)
  match @rule.value {
    :bouts(part, at_least, max_break) => {
      limits = bout_limits(at_least, max_break, track.rate)
      frames.map(at => bout_verdict(part.verdicts(track), track.frames, at, limits))
    }
    :after(part, lasting) => {
      reach = frames_within(lasting, track.rate)
      frames.map(at => after_verdict(part.verdicts(track), track.frames, at, reach))
    }
    :opposite(part) => part.verdicts(track).map(each => verdict.opposite(each))
    :both(a, b) => frames.map(at => verdict.both(a.verdicts(track)[at], b.verdicts(track)[at]))
    :either(a, b) => frames.map(at => verdict.either(a.verdicts(track)[at], b.verdicts(track)[at]))
    :in_zone(zone) =>
      track.frames.map(frame => verdict_of(frame.map(point => zone.value.contains(point))))
    :near_wall(zone, within) => track.frames.map(
      frame => verdict_of(frame.map(point => zone.value.is_near_outline(point, within)))
    )
    :window(from, to) => frames.map(at => verdict_of(is_in_window(track, at, from, to)))
    :still(below, over) =>
      frames.map(at => verdict_of(is_still(track, at, below, steps_in(over, track.rate))))
  }
}

// Marks the frames of its sure bouts, if the condition is itself about bouts.
pub spec fn Condition.sure_bouts(self, track: Track) -> [Bool]? {
  :bouts(part, at_least, max_break) = @rule.value else return none
  bouts.sure_bouts(part.verdicts(track), bout_limits(at_least, max_break, track.rate))
}

spec fn verdict_of(holds: Bool?) -> Verdict {
  if holds is none { :unknown } else if holds == true { :inside } else { :outside }
}

// Frame `at` is at `at * 1_000_000 / rate` milliseconds.
spec fn is_in_window(track: Track, at: Int, from: Int, to: Int) -> Bool? {
  if not (0 <= at < track.frames.size) or track.frames[at] is none { return none }
  from * track.rate <= at * 1_000_000 < to * track.rate
}

// There are `rate / 1000` steps in a second.
spec fn is_still(track: Track, at: Int, below: Int, steps: Int) -> Bool? {
  if position(track.frames, at) is none { return none }
  from = try position(track.frames, at - steps.ceil_div(2))
  to = try position(track.frames, at + steps.floor_div(2))
  geometry.distance(from, to) * track.rate < below * 1000 * steps
}

// This is none if the frame is lost, or beyond the track.
spec fn position(frames: [Point?], at: Int) -> Point? {
  if 0 <= at < frames.size { frames[at] } else { none }
}

// Stillness is known only at a tracked frame whose interval has both ends tracked.
spec fn unknown_just_without_an_interval(
  frames: [Point?],
  steps: Int,
  verdicts: [Verdict],
) -> Bool {
  verdicts.size == frames.size and every at in 0..frames.size {
    (verdicts[at] == :unknown)
      == (frames[at] is none
        or position(frames, at - steps.ceil_div(2)) is none
        or position(frames, at + steps.floor_div(2)) is none)
  }
}
