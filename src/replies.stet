// What the server sends. Each reply is one line, which holds a JSON object.
import json { Json }
import ./measurement { Measurement }
import ./refusal { Goodbye, Refusal }
import ./spans { Span }
import ./track { Track }

data Done<T> { id: Int, done: T }

Done<T: Json> is Json
data Result<T> { id: Int, result: T }
Result<T: Json> is Json
data Failed is Json { id: Int?, error: Text, message: Text }

type Thousandths = Decimal(3)

pub data Nothing is Json {}
pub data Created is Json { handle: Int }
pub data Uploaded is Json { frames: Int, stored: Bool }
pub data GroupList is Json { groups: List<Text> }
pub data TrackList is Json { tracks: List<TrackSummary> }
pub data TrackSummary is Json { animal: Text, fps: Thousandths, frames: Int }

pub data Streamed is Json { animals: Int }
pub data SpanList is Json { animal: Text, spans: List<Span>, more: Bool }

pub data Measured {
  animal: Text,
  frames: Int,
  inside: Int,
  outside: Int,
  unknown: Int,
  seconds: Thousandths,
  distance: Thousandths,
  visits: Int,
  longest_visit: Thousandths,
  first_visit_at: Thousandths?,
}

pub Measured is Json { writes_null = true }

pub fn measured(track: Track, measurement: Measurement) -> Measured {
  claim result.animal == track.animal and result.frames == track.frames.size
  claim result.inside == measurement.inside
    and result.outside == measurement.outside
    and result.unknown == measurement.unknown
    and result.visits == measurement.visits.count

  claim result.distance.units == measurement.distance
  claim is_time_of(result.seconds, measurement.inside, track)
  claim is_time_of(result.longest_visit, measurement.visits.longest, track)
  claim if measurement.visits.first_at is some(frame) {
    result.first_visit_at is some(time) and is_time_of(time, frame, track)
  } else {
    result.first_visit_at is none
  }

  Measurement { inside, outside, unknown, visits, distance } = measurement
  Measured {
    animal: track.animal,
    frames: track.frames.size,
    inside,
    outside,
    unknown,
    seconds: seconds(track, inside),
    distance: Thousandths.units(distance),
    visits: visits.count,
    longest_visit: seconds(track, visits.longest),
    first_visit_at: visits.first_at.map(frame => seconds(track, frame)),
  }
}

// The time is within half a millisecond of how long the frames last.
spec fn is_time_of(time: Thousandths, frames: Int, track: Track) -> Bool {
  2 * (time.units * track.rate - frames * 1_000_000).abs() <= track.rate
}

// How long that many frames last, to the nearest millisecond.
fn seconds(track: Track, frames: Size) -> Thousandths {
  Thousandths.units((frames * 1_000_000 + track.rate / 2) / track.rate)
}

pub fn summary(track: Track) -> TrackSummary {
  TrackSummary {
    animal: track.animal,
    fps: Thousandths.units(track.rate),
    frames: track.frames.size,
  }
}

fn line<T: Json>(reply: T) -> Text { json.encode(reply) + "\n" }

pub fn done<T: Json>(id: Int, take answer: T) -> Text { line(Done { id, done: answer }) }

// A reply that more will follow.
pub fn result<T: Json>(id: Int, take item: T) -> Text { line(Result { id, result: item }) }

pub fn refused(id: Int, refusal: Refusal, why: Str? = none) -> Text {
  line(Failed { id, error: refusal.name, message: why else refusal.message })
}

// The last line of a connection that the server closes. It belongs to no request.
pub fn goodbye(reason: Goodbye, why: Str? = none) -> Text {
  line(Failed { id: none, error: reason.name, message: why else reason.message })
}
