// What the server sends. Each reply is one line, which holds a JSON object.
import json { Json }
import ./refusal { Refusal }
import ./track { Track }

data Done<T> { id: Int, done: T }

Done<T: Json> is Json
data Failed is Json { id: Int?, error: Text, message: Text }

type Thousandths = Decimal(3)

pub data Nothing is Json {}
pub data Created is Json { handle: Int }
pub data Uploaded is Json { frames: Int, stored: Bool }
pub data GroupList is Json { groups: List<Text> }
pub data TrackList is Json { tracks: List<TrackSummary> }
pub data TrackSummary is Json { animal: Text, fps: Thousandths, frames: Int }

pub fn summary(track: Track) -> TrackSummary {
  TrackSummary {
    animal: track.animal,
    fps: Thousandths.units(track.rate),
    frames: track.frames.size,
  }
}

fn line<T: Json>(reply: T) -> Text { json.encode(reply) + "\n" }

pub fn done<T: Json>(id: Int, take answer: T) -> Text { line(Done { id, done: answer }) }

pub fn refused(id: Int, refusal: Refusal) -> Text {
  line(Failed { id, error: refusal.name, message: refusal.message })
}

pub fn invalid(id: Int, why: Str) -> Text { line(Failed { id, error: "invalid", message: why }) }

// The last line of a connection that the server closes. It belongs to no request.
pub fn goodbye(error: Str, message: Str) -> Text { line(Failed { id: none, error, message }) }
