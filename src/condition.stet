// What a handle stands for: a question that can be asked of each frame of any track.
//
// A condition never changes, and it shares ownership of its parts. That's why releasing a handle
// can't affect anything that was made from it.
import ./aftermath { aftermath_verdict, prolong }
import ./bouts { BoutLimits, bout_verdict, keep_bouts }
import ./geometry { Length, Point }
import ./refusal { Refusal }
import ./track { Millihertz, Track, has_lost_frames, span_ends }
import ./verdict { Verdict, is_vaguer, lost_frames_are_unknown }
import ./zone { Zone }

// This bounds the work for each frame, which could otherwise double with every new handle.
const max_size = 1000

pub type Milliseconds = Int where 0 <= it <= 10_000_000_000
pub type Speed = Length  // in micrometers a second

type Rule =
  | in_zone(Frozen<Zone>)
  | near_wall(Frozen<Zone>, within: Length)
  | window(from: Milliseconds, to: Milliseconds)
  | still(below: Speed, over: Milliseconds)
  | bouts(Condition, at_least: Milliseconds, max_break: Milliseconds)
  | after(Condition, lasting: Milliseconds)
  | opposite(Condition)
  | both(Condition, Condition)
  | either(Condition, Condition)

// `size` counts a part each time that it's used, and a polygon once for each corner.
pub type Condition { rule: Frozen<Rule>, size: Int where 1 <= it <= max_size }

// ## Making conditions

fn make(take rule: Rule, size: Int) -> Condition {
  if size > max_size { fail Refusal.too_complex }
  Condition { rule: Frozen.of(rule), size }
}

pub fn in_zone(take zone: Zone) -> Condition {
  size = if zone is :polygon(corners) { corners.size } else { 1 }
  make(:in_zone(Frozen.of(zone)), size)
}

pub fn Condition.near_wall(self, within: Length) -> Condition {
  :in_zone(zone) = @rule.value else fail Refusal.not_a_zone
  make(:near_wall(zone, within), @size)
}

pub fn window(from: Milliseconds, to: Milliseconds) -> Condition {
  if to < from { fail Refusal.backward_window }
  make(:window(from, to), 1)
}

pub fn still(below: Speed, over: Milliseconds = 0) -> Condition { make(:still(below, over), 1) }

pub fn Condition.bouts(self, at_least: Milliseconds, max_break: Milliseconds = 0) -> Condition {
  make(:bouts(self, at_least, max_break), @size + 1)
}

pub fn Condition.after(self, lasting: Milliseconds) -> Condition {
  make(:after(self, lasting), @size + 1)
}

pub fn Condition.opposite(self) -> Condition { make(:opposite(self), @size + 1) }

pub fn Condition.both(self, other: Condition) -> Condition {
  make(:both(self, other), @size + other.size + 1)
}

pub fn Condition.either(self, other: Condition) -> Condition {
  make(:either(self, other), @size + other.size + 1)
}

// ## What a condition means

// Whether any part of it asks if the mouse is still, or moving.
pub fn Condition.uses_speed(self) -> Bool {
  // allow(deep-input): a part is smaller than its whole, so `max_size` limits the depth.
  match @rule.value {
    :still(_, _) => true
    :bouts(part, _, _) | :after(part, _) | :opposite(part) => part.uses_speed()
    :both(a, b) | :either(a, b) => a.uses_speed() or b.uses_speed()
    :in_zone(_) | :near_wall(_, _) | :window(_, _) => false
  }
}

// The most frames that a break may have, if the condition is itself about bouts, or else 0.
pub fn Condition.max_break(self, rate: Millihertz) -> Size {
  if @rule.value is :bouts(_, _, max_break) { frames_within(max_break, rate) } else { 0 }
}

// A verdict for each frame, as README.md describes it.
pub spec fn Condition.verdicts(self, track: Track) -> [Verdict] {
  claim result.size == track.frames.size
  claim lost_frames_are_unknown(track.frames, result)

  frames = range_list(0, track.frames.size)
  match @rule.value {
    :bouts(part, at_least, max_break) => {
      limits = bout_limits(at_least, max_break, track.rate)
      frames.map(at => bout_verdict(part.verdicts(track), track.frames, at, limits))
    }
    :after(part, lasting) => {
      reach = frames_within(lasting, track.rate)
      frames.map(at => aftermath_verdict(part.verdicts(track), track.frames, at, reach))
    }
    :opposite(part) => part.verdicts(track).map(each => verdict.opposite(each))
    :both(a, b) => frames.map(at => verdict.both(a.verdicts(track)[at], b.verdicts(track)[at]))
    :either(a, b) => frames.map(at => verdict.either(a.verdicts(track)[at], b.verdicts(track)[at]))
    :in_zone(zone) =>
      track.frames.map(frame => verdict_of(frame.map(point => zone.value.contains(point))))
    :near_wall(zone, within) => track.frames.map(
      frame => verdict_of(frame.map(point => zone.value.is_near_outline(point, within)))
    )
    :window(from, to) => frames.map(at => verdict_of(is_in_window(track, at, from, to)))
    :still(below, over) =>
      frames.map(at => verdict_of(is_still(track, at, below, steps_in(over, track.rate))))
  }
}

// Marks the frames of its sure bouts, if the condition is itself about bouts.
pub spec fn Condition.sure_bouts(self, track: Track) -> [Bool]? {
  :bouts(part, at_least, max_break) = @rule.value else return none
  bouts.sure_bouts(part.verdicts(track), bout_limits(at_least, max_break, track.rate))
}

spec fn verdict_of(holds: Bool?) -> Verdict {
  if holds is none { :unknown } else if holds == true { :inside } else { :outside }
}

// Frame `at` is at `at * 1_000_000 / rate` milliseconds.
spec fn is_in_window(track: Track, at: Int, from: Int, to: Int) -> Bool? {
  if not (0 <= at < track.frames.size) or track.frames[at] is none { return none }
  from * track.rate <= at * 1_000_000 < to * track.rate
}

// There are `rate / 1000` steps in a second.
spec fn is_still(track: Track, at: Int, below: Int, steps: Int) -> Bool? {
  if position(track.frames, at) is none { return none }
  from = try position(track.frames, at - steps.ceil_div(2))
  to = try position(track.frames, at + steps.floor_div(2))
  geometry.distance(from, to) * track.rate < below * 1000 * steps
}

// This is none if the frame is lost, or beyond the track.
spec fn position(frames: [Point?], at: Int) -> Point? {
  if 0 <= at < frames.size { frames[at] } else { none }
}

// Whether the mouse is still is known only at a tracked frame whose span has both ends tracked.
spec fn unknown_just_without_a_span(frames: [Point?], steps: Int, verdicts: [Verdict]) -> Bool {
  verdicts.size == frames.size and every at in 0..frames.size {
    (verdicts[at] == :unknown)
      == (frames[at] is none
        or position(frames, at - steps.ceil_div(2)) is none
        or position(frames, at + steps.floor_div(2)) is none)
  }
}

// ## Judging a track

// Returns a verdict for each frame.
pub fn Condition.judge(self, track: Track) -> List<Verdict> {
  claim result == @verdicts(track)
  claim lost_frames_are_unknown(track.frames, result)
  claim if @rule.value is :still(_, over) {
    unknown_just_without_a_span(track.frames, steps_in(over, track.rate), result)
  }

  claim terminates

  // allow(deep-input): a part is smaller than its whole, so `max_size` limits the depth.
  match @rule.value {
    :in_zone(zone) => judge_positions(track, (_, point) => zone.value.contains(point))
    :near_wall(zone, within) =>
      judge_positions(track, (_, point) => zone.value.is_near_outline(point, within))
    :window(from, to) =>
      judge_positions(track, (at, _) => from * track.rate <= at * 1_000_000 < to * track.rate)
    :still(below, over) => judge_stillness(track, below, steps_in(over, track.rate))
    :bouts(part, at_least, max_break) => {
      var verdicts = part.judge(track)
      keep_bouts(edit verdicts, track.frames, bout_limits(at_least, max_break, track.rate))
      verdicts
    }
    :after(part, lasting) => {
      var verdicts = part.judge(track)
      prolong(edit verdicts, track.frames, frames_within(lasting, track.rate))
      verdicts
    }
    :opposite(part) => part.judge(track).map(each => verdict.opposite(each))
    :both(a, b) => {
      (first, second) = judge_pair(a, b, track)
      List.filled_by(first.size, at => verdict.both(first[at], second[at]))
    }
    :either(a, b) => {
      (first, second) = judge_pair(a, b, track)
      List.filled_by(first.size, at => verdict.either(first[at], second[at]))
    }
  }
}

// The most lists of verdicts that `judge` holds at once.
pub fn Condition.peak_lists(self) -> Size {
  // allow(deep-input): a part is smaller than its whole, so `max_size` limits the depth.
  match @rule.value {
    :in_zone(_) | :near_wall(_, _) | :window(_, _) | :still(_, _) => 1
    :bouts(part, _, _) | :after(part, _) => part.peak_lists()
    :opposite(part) => max(part.peak_lists(), 2)
    :both(a, b) | :either(a, b) => {
      (first, second) = if a.size >= b.size { (a, b) } else { (b, a) }
      max(max(first.peak_lists(), 1 + second.peak_lists()), 3)
    }
  }
}

fn bout_limits(at_least: Milliseconds, max_break: Milliseconds, rate: Millihertz) -> BoutLimits {
  BoutLimits {
    min_frames: frames_lasting(at_least, rate),
    max_break: frames_within(max_break, rate),
  }
}

// The fewest frames that last at least this long.
fn frames_lasting(time: Milliseconds, rate: Millihertz) -> Int {
  claim (result - 1) * 1_000_000 < time * rate <= result * 1_000_000

  (time * rate).ceil_div(1_000_000)
}

// The most frames that last at most this long.
fn frames_within(time: Milliseconds, rate: Millihertz) -> Size {
  claim result * 1_000_000 <= time * rate < (result + 1) * 1_000_000

  time * rate / 1_000_000
}

// The nearest whole number of steps, with halves rounded up, and at least 1.
fn steps_in(time: Milliseconds, rate: Millihertz) -> Size {
  claim result >= 1 and time * rate < result * 1_000_000 + 500_000
  claim result == 1 or result * 1_000_000 - 500_000 <= time * rate

  max((time * rate + 500_000) / 1_000_000, 1)
}

// The larger goes first, so that only about ten lists are ever held at once, however deeply
// conditions are nested.
fn judge_pair(a: Condition, b: Condition, track: Track) -> (List<Verdict>, List<Verdict>) {
  claim lost_frames_are_unknown(track.frames, result.0)
  claim lost_frames_are_unknown(track.frames, result.1)
  claim (result.0 == a.verdicts(track) and result.1 == b.verdicts(track))
    or (result.0 == b.verdicts(track) and result.1 == a.verdicts(track))

  if a.size >= b.size { (a.judge(track), b.judge(track)) } else { (b.judge(track), a.judge(track)) }
}

inline fn judge_positions(track: Track, holds: fn(Size, Point) -> Bool) -> List<Verdict> {
  List.filled_by(track.frames.size, at => {
    if track.frames[at] is some(point) { Verdict.of(holds(at, point)) } else { Verdict.unknown }
  })
}

fn judge_stillness(track: Track, below: Speed, steps: Size) -> List<Verdict> {
  claim unknown_just_without_a_span(track.frames, steps, result)

  // How far the mouse goes in a span at that speed. The product may not fit in an Int.
  reach = (i128(below) * 1000 * steps + track.rate - 1) / track.rate
  limit = Int(min(reach, geometry.beyond_reach))
  List.filled_by(track.frames.size, at => {
    (from, to) = span_ends(track.frames, at, steps) else return Verdict.unknown
    Verdict.of(geometry.is_closer(from, to, limit))
  })
}

// ## Breaks

// Raising `max_break` never takes a frame out of the inside frames.
pub proof fn Condition.keeps_inside_frames(
  self,
  track: Track,
  at_least: Milliseconds,
  shorter: Milliseconds,
  longer: Milliseconds,
) {
  require shorter <= longer, @size < max_size
  claim every at in 0..track.frames.size {
    strict = Condition { rule: Frozen.of(:bouts(self, at_least, shorter)), size: @size + 1 }
    loose = Condition { rule: Frozen.of(:bouts(self, at_least, longer)), size: @size + 1 }
    if strict.verdicts(track)[at] == :inside { loose.verdicts(track)[at] == :inside }
  }

  bouts.longer_breaks_keep_bouts(
    @verdicts(track),
    track.frames,
    bout_limits(at_least, shorter, track.rate),
    bout_limits(at_least, longer, track.rate),
  )
}

pub proof fn Condition.shows_its_bouts(self, track: Track) {
  claim if @sure_bouts(track) is some(in_bout) {
    bouts.show_their_bouts(@verdicts(track), in_bout, @max_break(track.rate))
  } else {
    @max_break(track.rate) == 0
  }

  if @rule.value is :bouts(part, at_least, max_break) {
    limits = bout_limits(at_least, max_break, track.rate)
    bouts.sure_bouts_show(part.verdicts(track), track.frames, limits, @verdicts(track))
  }
}

// ## Aftermaths

// A frame that's inside a condition is inside its `after`, and raising `lasting` keeps it there.
pub proof fn Condition.after_keeps_inside_frames(
  self,
  track: Track,
  shorter: Milliseconds,
  longer: Milliseconds,
) {
  require shorter <= longer, @size < max_size
  claim every at in 0..track.frames.size {
    brief = Condition { rule: Frozen.of(:after(self, shorter)), size: @size + 1 }
    if @verdicts(track)[at] == :inside { brief.verdicts(track)[at] == :inside }
  }

  claim every at in 0..track.frames.size {
    brief = Condition { rule: Frozen.of(:after(self, shorter)), size: @size + 1 }
    long = Condition { rule: Frozen.of(:after(self, longer)), size: @size + 1 }
    if brief.verdicts(track)[at] == :inside { long.verdicts(track)[at] == :inside }
  }
}

// No time is counted unless the mouse was seen inside the condition at most `lasting` before, and
// none is missed if it was. This goes by the frames' times, and not by a count of frames.
pub proof fn Condition.after_is_timely(self, track: Track, lasting: Milliseconds) {
  require @size < max_size
  claim every at in 0..track.frames.size {
    after = Condition { rule: Frozen.of(:after(self, lasting)), size: @size + 1 }
    (after.verdicts(track)[at] == :inside)
      == (track.frames[at] is not none and any seen in 0..=at {
        @verdicts(track)[seen] == :inside and (at - seen) * 1_000_000 <= lasting * track.rate
      })
  }
}

// ## Lost tracking

// Losing frames can make a verdict unknown, but never makes it inside or outside.
pub proof fn Condition.gets_vaguer(self, damaged: Track, whole: Track) {
  require damaged.rate == whole.rate, has_lost_frames(damaged.frames, whole.frames)
  claim is_vaguer(@verdicts(damaged), @verdicts(whole))

  match @rule.value {
    :bouts(part, at_least, max_break) => {
      part.gets_vaguer(damaged, whole)
      limits = bout_limits(at_least, max_break, whole.rate)
      prove every at in 0..whole.frames.size {
        @verdicts(damaged)[at] == :unknown or @verdicts(damaged)[at] == @verdicts(whole)[at]
      } by {
        bouts.bouts_get_vaguer(
          damaged.frames,
          whole.frames,
          part.verdicts(damaged),
          part.verdicts(whole),
          at,
          limits,
        )
      }
    }
    :after(part, lasting) => {
      part.gets_vaguer(damaged, whole)
      prove every at in 0..whole.frames.size {
        @verdicts(damaged)[at] == :unknown or @verdicts(damaged)[at] == @verdicts(whole)[at]
      } by {
        aftermath.aftermath_gets_vaguer(
          damaged.frames,
          whole.frames,
          part.verdicts(damaged),
          part.verdicts(whole),
          at,
          frames_within(lasting, whole.rate),
        )
      }
    }
    :opposite(part) => part.gets_vaguer(damaged, whole)
    :both(a, b) | :either(a, b) => {
      a.gets_vaguer(damaged, whole)
      b.gets_vaguer(damaged, whole)
    }
    :in_zone(_) | :near_wall(_, _) | :window(_, _) | :still(_, _) => {}
  }
}
