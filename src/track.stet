// One animal's recording.
import ./geometry { Point }

pub const max_frames = 10_000_000  // Over 90 hours at 30 frames a second.

// The name of a group or of an animal.
pub type Name = Text where 1 <= it.size <= 100, "must be 1 to 100 bytes long"

// Frames in a thousand seconds, so that a rate such as 29.97 a second is exact.
pub type Millihertz = Int where 1 <= it <= 10_000_000

pub type FrameCount = Int where 0 <= it <= max_frames

// A frame is none where tracking was lost.
pub type Frames = List<Point?> where it.size <= max_frames

pub data Track { animal: Name, rate: Millihertz, frames: Frames }

// How far the mouse went to reach this frame from the one before, in micrometers.
pub fn step_length(frames: [Point?], at: Size) -> Int? {
  require at < frames.size
  claim (result is none) == (at == 0 or frames[at - 1] is none or frames[at] is none)
  claim if result is some(length) { 0 <= length <= 3 * geometry.max_coordinate }

  if at == 0 { return none }
  geometry.distance(try frames[at - 1], try frames[at])
}

// Where the mouse was at each end of a tracked frame's interval, which is the steps that its speed
// is taken over. If their number is odd, the extra step comes before the frame.
pub fn interval_ends(frames: [Point?], at: Size, steps: Size) -> (Point, Point)? {
  require at < frames.size

  last = at + steps / 2
  first = last - steps
  if first < 0 or last >= frames.size or frames[at] is none { return none }
  (try frames[first], try frames[last])
}

// `damaged` is `whole` with tracking lost at any number of frames.
pub spec fn has_lost_frames(damaged: [Point?], whole: [Point?]) -> Bool {
  damaged.size == whole.size
    and every at in 0..whole.size { damaged[at] is none or damaged[at] == whole[at] }
}
