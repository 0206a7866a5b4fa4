// What follows from condition_spec.stet, for every condition and track.
part of condition

// ## Changing a track or a limit

// Losing frames can make a verdict unknown, but never makes it inside or outside.
pub proof fn Condition.gets_vaguer(self, damaged: Track, whole: Track) {
  require damaged.rate == whole.rate, has_lost_frames(damaged.frames, whole.frames)
  claim is_vaguer(@verdicts(damaged), @verdicts(whole))

  match @rule.value {
    :bouts(part, at_least, max_break) => {
      part.gets_vaguer(damaged, whole)
      limits = bout_limits(at_least, max_break, whole.rate)
      prove every at in 0..whole.frames.size {
        @verdicts(damaged)[at] == :unknown or @verdicts(damaged)[at] == @verdicts(whole)[at]
      } by {
        bouts.bouts_get_vaguer(
          damaged.frames,
          whole.frames,
          part.verdicts(damaged),
          part.verdicts(whole),
          at,
          limits,
        )
      }
    }
    :after(part, lasting) => {
      part.gets_vaguer(damaged, whole)
      prove every at in 0..whole.frames.size {
        @verdicts(damaged)[at] == :unknown or @verdicts(damaged)[at] == @verdicts(whole)[at]
      } by {
        after_gets_vaguer(
          damaged.frames,
          whole.frames,
          part.verdicts(damaged),
          part.verdicts(whole),
          at,
          frames_within(lasting, whole.rate),
        )
      }
    }
    :opposite(part) => part.gets_vaguer(damaged, whole)
    :both(a, b) | :either(a, b) => {
      a.gets_vaguer(damaged, whole)
      b.gets_vaguer(damaged, whole)
    }
    :in_zone(_) | :near_wall(_, _) | :window(_, _) | :still(_, _) => {}
  }
}

// Raising `max_break` never takes a frame out of the inside frames.
pub proof fn Condition.raising_max_break_keeps_inside_frames(
  self,
  track: Track,
  at_least: Milliseconds,
  shorter: Milliseconds,
  longer: Milliseconds,
) {
  require shorter <= longer, @size < max_size
  claim every at in 0..track.frames.size {
    strict = Condition { rule: Frozen.of(:bouts(self, at_least, shorter)), size: @size + 1 }
    loose = Condition { rule: Frozen.of(:bouts(self, at_least, longer)), size: @size + 1 }
    if strict.verdicts(track)[at] == :inside { loose.verdicts(track)[at] == :inside }
  }

  bouts.longer_breaks_keep_bouts(
    @verdicts(track),
    track.frames,
    bout_limits(at_least, shorter, track.rate),
    bout_limits(at_least, longer, track.rate),
  )
}

// A frame that's inside a condition is inside its `after`, and raising `lasting` keeps it there.
pub proof fn Condition.after_keeps_inside_frames(
  self,
  track: Track,
  shorter: Milliseconds,
  longer: Milliseconds,
) {
  require shorter <= longer, @size < max_size
  claim every at in 0..track.frames.size {
    brief = Condition { rule: Frozen.of(:after(self, shorter)), size: @size + 1 }
    if @verdicts(track)[at] == :inside { brief.verdicts(track)[at] == :inside }
  }

  claim every at in 0..track.frames.size {
    brief = Condition { rule: Frozen.of(:after(self, shorter)), size: @size + 1 }
    long = Condition { rule: Frozen.of(:after(self, longer)), size: @size + 1 }
    if brief.verdicts(track)[at] == :inside { long.verdicts(track)[at] == :inside }
  }
}

// ## Reading the verdicts

// No time is counted unless the mouse was seen inside the condition at most `lasting` before, and
// none is missed if it was. This goes by the frames' times, and not by a count of frames.
pub proof fn Condition.after_is_timely(self, track: Track, lasting: Milliseconds) {
  require @size < max_size
  claim every at in 0..track.frames.size {
    extended = Condition { rule: Frozen.of(:after(self, lasting)), size: @size + 1 }
    (extended.verdicts(track)[at] == :inside)
      == (track.frames[at] is not none and any seen in 0..=at {
        @verdicts(track)[seen] == :inside and (at - seen) * 1_000_000 <= lasting * track.rate
      })
  }
}

// A `bouts` handle's sure bouts can be read back from its verdicts, as `longest_visit` needs.
pub proof fn Condition.shows_its_bouts(self, track: Track) {
  claim if @sure_bouts(track) is some(in_bout) {
    bouts.show_their_bouts(@verdicts(track), in_bout, @max_break_frames(track.rate))
  } else {
    @max_break_frames(track.rate) == 0
  }

  if @rule.value is :bouts(part, at_least, max_break) {
    limits = bout_limits(at_least, max_break, track.rate)
    bouts.sure_bouts_show(part.verdicts(track), track.frames, limits, @verdicts(track))
  }
}
