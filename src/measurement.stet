// What a track and its verdicts add up to.
import ./geometry { Point }
import ./track { Frames, step_length }
import ./verdict { Verdict }

pub data Measurement {
  inside: Size,
  outside: Size,
  unknown: Size,
  visits: Visits,
  distance: Int,  // in micrometers
}

pub data Visits {
  count: Size = 0,
  longest: Size = 0,  // the inside frames of the visit that has the most
  first_at: Size? = none,
}

pub fn measure(frames: Frames, verdicts: [Verdict]) -> Measurement {
  require verdicts.size == frames.size
  claim result.inside + result.outside + result.unknown == frames.size
  claim result.inside == verdicts.count(each => each == :inside)
  claim result.outside == verdicts.count(each => each == :outside)
  claim result.unknown == verdicts.count(each => each == :unknown)
  claim result.distance == distance_before(frames, verdicts, frames.size)

  Measurement {
    inside: verdicts.count(each => each == :inside),
    outside: verdicts.count(each => each == :outside),
    unknown: verdicts.count(each => each == :unknown),
    visits: find_visits(verdicts),
    distance: distance_inside(frames, verdicts),
  }
}

// ## Visits

// A visit ends only at a frame that's outside, so lost tracking doesn't split one in two.
fn find_visits(verdicts: [Verdict]) -> Visits {
  // Each visit needs an inside frame, and each but the first needs the mouse to have left.
  claim (result.count > 0) == verdicts.has(:inside)
  claim result.count <= verdicts.count(each => each == :inside)
  claim result.count <= verdicts.count(each => each == :outside) + 1

  var visits = Visits { first_at: verdicts.find(:inside) }, length: Size = 0
  for at, verdict in verdicts {
    invariant length == 0 or visits.count > 0
    invariant visits.count <= verdicts[..at].count(each => each == :inside)
    invariant visits.count <= verdicts[..at].count(each => each == :outside) + Int(length > 0)

    match verdict {
      :inside => {
        if length == 0 { visits.count += 1 }
        length += 1
        visits.longest = max(visits.longest, length)
      }
      :outside => length = 0
      :unknown => {}
    }
  }

  visits
}

// ## Distance

// The steps that lead from a tracked frame to the very next, if that's tracked and inside.
spec fn distance_before(frames: [Point?], verdicts: [Verdict], end: Int) -> Int {
  if not (2 <= end <= min(frames.size, verdicts.size)) { return 0 }
  earlier = distance_before(frames, verdicts, end - 1)
  if frames[end - 2] is some(from)
      and frames[end - 1] is some(to)
      and verdicts[end - 1] == :inside {
    earlier + geometry.distance(from, to)
  } else {
    earlier
  }
}

fn distance_inside(frames: Frames, verdicts: [Verdict]) -> Int {
  require verdicts.size == frames.size
  claim result == distance_before(frames, verdicts, frames.size)

  var total = 0
  for at, verdict in verdicts {
    if verdict == :inside and step_length(frames, at) is some(length) { total += length }
  }

  total
}
