// What a handle stands for: a question that can be asked of each frame of any track.
//
// A condition never changes, and it shares ownership of its parts. That's why releasing a handle
// can't affect anything that was made from it.
part condition_judging, condition_lemmas, condition_spec

import ./after { after_gets_vaguer, after_verdict, judge_after }
import ./bouts { bout_verdict, keep_bouts }
import ./geometry { Length, Point }
import ./refusal { Refusal }
import ./timing { Milliseconds, bout_limits, frames_within, steps_in }
import ./track { Millihertz, Track, has_lost_frames, interval_ends }
import ./verdict { Verdict, is_vaguer, lost_frames_are_unknown }
import ./zone { Zone }

// This bounds the work for each frame, which could otherwise double with every new handle.
const max_size = 1000

pub type Speed = Length  // in micrometers a second

type Rule =
  | in_zone(Frozen<Zone>)
  | near_wall(Frozen<Zone>, within: Length)
  | window(from: Milliseconds, to: Milliseconds)
  | still(below: Speed, over: Milliseconds)
  | bouts(Condition, at_least: Milliseconds, max_break: Milliseconds)
  | after(Condition, lasting: Milliseconds)
  | opposite(Condition)
  | both(Condition, Condition)
  | either(Condition, Condition)

// `size` counts a part each time that it's used, and a polygon once for each corner.
pub type Condition { rule: Frozen<Rule>, size: Int where 1 <= it <= max_size }

// ## Making conditions

fn make(take rule: Rule, size: Int) -> Condition {
  if size > max_size { fail Refusal.too_complex }
  Condition { rule: Frozen.of(rule), size }
}

pub fn in_zone(take zone: Zone) -> Condition {
  size = if zone is :polygon(corners) { corners.size } else { 1 }
  make(:in_zone(Frozen.of(zone)), size)
}

pub fn Condition.near_wall(self, within: Length) -> Condition {
  :in_zone(zone) = @rule.value else fail Refusal.not_a_zone
  make(:near_wall(zone, within), @size)
}

pub fn window(from: Milliseconds, to: Milliseconds) -> Condition {
  if to < from { fail Refusal.backward_window }
  make(:window(from, to), 1)
}

pub fn still(below: Speed, over: Milliseconds = 0) -> Condition { make(:still(below, over), 1) }

pub fn Condition.bouts(self, at_least: Milliseconds, max_break: Milliseconds = 0) -> Condition {
  make(:bouts(self, at_least, max_break), @size + 1)
}

pub fn Condition.after(self, lasting: Milliseconds) -> Condition {
  make(:after(self, lasting), @size + 1)
}

pub fn Condition.opposite(self) -> Condition { make(:opposite(self), @size + 1) }

pub fn Condition.both(self, other: Condition) -> Condition {
  make(:both(self, other), @size + other.size + 1)
}

pub fn Condition.either(self, other: Condition) -> Condition {
  make(:either(self, other), @size + other.size + 1)
}

// ## What a condition is made of

// Whether any part of it asks if the mouse is still, or moving.
pub fn Condition.uses_speed(self) -> Bool {
  // allow(deep-input): a part is smaller than its whole, so `max_size` limits the depth.
  match @rule.value {
    :still(_, _) => true
    :bouts(part, _, _) | :after(part, _) | :opposite(part) => part.uses_speed()
    :both(a, b) | :either(a, b) => a.uses_speed() or b.uses_speed()
    :in_zone(_) | :near_wall(_, _) | :window(_, _) => false
  }
}

// The most frames that a break may have, if the condition is itself about bouts, or else 0.
pub fn Condition.max_break_frames(self, rate: Millihertz) -> Size {
  if @rule.value is :bouts(_, _, max_break) { frames_within(max_break, rate) } else { 0 }
}
