// What a client may send. Each line is a JSON object with an `id`, a `call` and that call's fields.
import format
import json { Json }
import ./handles { Handle }
import ./skim { Skim }
import ./track { FrameCount, Name }
import ./units { FramesPerSecond, Magnitude, Position, Seconds }

// Some of a track's frames. Without `start` and `frame_count`, it's all of them.
pub data Piece {
  group: Name,
  animal: Name,
  fps: FramesPerSecond,
  frames: List<Position?>,
  start: FrameCount = 0,
  frame_count: FrameCount?,
}

pub data OfGroup { group: Name }
pub data OfAnimal { group: Name, animal: Name }

pub data Circle { center: Position, radius: Magnitude }
pub data Rectangle { from: Position, to: Position }
pub data Polygon { corners: List<Position> where it.size >= 3 }
pub data NearWall { of: Handle, within: Magnitude }
pub data Window { from: Seconds, to: Seconds }
pub data SpeedLimit { speed: Magnitude, over: Seconds = 0.0 }
pub data Bouts { of: Handle, at_least: Seconds, max_break: Seconds = 0.0 }
pub data After { of: Handle, lasting: Seconds }
pub data OfOne { of: Handle }
pub data OfSeveral { of: List<Handle> where it.size >= 1 }
pub data Release { handle: Handle }

// Without `animal`, it covers the whole group.
pub data Query { of: Handle, group: Name, animal: Name? }
pub data Cancel { measurement: Int }

pub type Call =
  | upload(Piece)
  | groups
  | tracks(OfGroup)
  | remove(OfAnimal)
  | circle(Circle)
  | rectangle(Rectangle)
  | polygon(Polygon)
  | near_wall(NearWall)
  | window(Window)
  | still(SpeedLimit)
  | moving(SpeedLimit)
  | bouts(Bouts)
  | after(After)
  | opposite(OfOne)
  | all(OfSeveral)
  | any(OfSeveral)
  | release(Release)
  | measure(Query)
  | spans(Query)
  | cancel(Cancel)

Call is Json {
  tag = :member("call")
  opposite as "not"
}

pub data Request { id: Int, body: Body }
pub type Body = call(Call) | invalid(why: Text, is_upload: Bool) | unread(is_upload: Bool)

data ValidLine is Json { id: Int, call: format.Flat<Call> }
data AnyLine is Json { id: Int }

// The line isn't JSON, or doesn't even have an id. `why` is given for the first.
pub data NotARequest { why: Text? = none }

pub fn parse(line: [u8]) -> Request {
  // An unknown field is an error, since skipping a misspelled one would measure the wrong thing.
  valid = json.decode_strict<ValidLine>(line) catch e {
    AnyLine { id } = json.decode<AnyLine>(line) catch flaw {
      fail NotARequest { why: if flaw.cause == :not_json { not_json(line, flaw) } else { none } }
    }

    return Request { id, body: :invalid(e.public_message(), Skim.of(line).is_upload) }
  }

  Request { id: valid.id, body: :call(valid.call.value) }
}

// The library's own message would advise a null for each NaN, but a position can't hold one.
fn not_json(line: [u8], flaw: json.Error) -> Text {
  at = flaw.offset else line.find_invalid_utf8() else line.size
  found = if at < line.size { "has: {line[at..].first_items(20).utf8_lossy()}" } else { "ends" }
  "the line isn't valid JSON after {at} bytes, where it {found}"
}

// For a line that there was no room to parse.
pub fn unread(skim: Skim) -> Request {
  Request { id: skim.id else fail NotARequest {}, body: :unread(skim.is_upload) }
}
