// What a client may send. Each line is a JSON object with an `id`, a `call` and that call's fields.
import format
import json { Json }
import ./handles { Handle }
import ./refusal { Refusal }
import ./skim { Skim }
import ./track { FrameCount, Name }
import ./units { FramesPerSecond, Magnitude, Position, Seconds }

// Some of a track's frames. Without `start` and `frame_count`, it's all of them.
pub data Piece {
  group: Name,
  animal: Name,
  fps: FramesPerSecond,
  frames: List<Position?>,
  start: FrameCount = 0,
  frame_count: FrameCount?,
}

pub data OfGroup { group: Name }
pub data OfAnimal { group: Name, animal: Name }

pub data Circle { center: Position, radius: Magnitude }
pub data Rectangle { from: Position, to: Position }
pub data Polygon { corners: List<Position> where it.size >= 3 }
pub data NearWall { of: Handle, within: Magnitude }
pub data Window { from: Seconds, to: Seconds }
pub data SpeedLimit { speed: Magnitude, over: Seconds = 0.0 }
pub data Bouts { of: Handle, at_least: Seconds, max_break: Seconds = 0.0 }
pub data After { of: Handle, lasting: Seconds }
pub data OfOne { of: Handle }
pub data OfSeveral { of: List<Handle> where it.size >= 1 }
pub data Release { handle: Handle }

// Without `animal`, it covers the whole group.
pub data Query { of: Handle, group: Name, animal: Name? }
pub data Cancel { measurement: Int }

pub type Call =
  | upload(Piece)
  | groups
  | tracks(OfGroup)
  | remove(OfAnimal)
  | circle(Circle)
  | rectangle(Rectangle)
  | polygon(Polygon)
  | near_wall(NearWall)
  | window(Window)
  | still(SpeedLimit)
  | moving(SpeedLimit)
  | bouts(Bouts)
  | after(After)
  | opposite(OfOne)
  | all(OfSeveral)
  | any(OfSeveral)
  | release(Release)
  | measure(Query)
  | spans(Query)
  | cancel(Cancel)

Call is Json {
  tag = :member("call")
  opposite as "not"
}

pub data Request { id: Int, body: Body }

// A line that's invalid, or that there was no room to parse, is refused before it's a Call.
pub type Body = call(Call) | refused(Refused)

// `why` takes the place of the refusal's own message.
pub data Refused { refusal: Refusal, why: Text? = none, is_upload: Bool }

data ValidLine is Json { id: Int, call: format.Flat<Call> }
data AnyLine is Json { id: Int }

// The line isn't JSON, or doesn't even have an id. `why` is given for the first.
pub data NotARequest { why: Text? = none }

pub fn parse(line: [u8]) -> Request {
  claim if succeeds and result.body is :refused(refused) { refused.refusal == :invalid }

  // An unknown field is an error, since skipping a misspelled one would measure the wrong thing.
  valid = json.decode_strict<ValidLine>(line) catch e { return invalid(line, e.public_message()) }
  Request { id: valid.id, body: :call(valid.call.value) }
}

// Reads the line twice more, since neither way can do both jobs. Only decoding shows that all of
// it is JSON, with just one id. But that would fail on a `call` that's repeated or isn't text,
// while a skim still finds an upload there, as it does in a line that there's no room for.
fn invalid(line: [u8], why: Str) -> Request {
  AnyLine { id } = json.decode<AnyLine>(line) catch flaw {
    fail NotARequest { why: if flaw.cause == :not_json { not_json(line, flaw) } else { none } }
  }

  is_upload = Skim.of(line).is_upload
  Request { id, body: :refused(Refused { refusal: :invalid, why: Text(why), is_upload }) }
}

// The library's own message would advise a null for each NaN, but a position can't hold one.
fn not_json(line: [u8], flaw: json.Error) -> Text {
  at = flaw.offset else line.find_invalid_utf8() else line.size
  found = if at < line.size { "has: {line[at..].first_items(20).utf8_lossy()}" } else { "ends" }
  "the line isn't valid JSON after {at} bytes, where it {found}"
}

// For a line that there was no room to parse.
pub fn unread(skim: Skim) -> Request {
  claim if succeeds {
    result.body is :refused(refused) and refused.refusal == :out_of_memory
  }

  Request {
    id: skim.id else fail NotARequest {},
    body: :refused(Refused { refusal: :out_of_memory, is_upload: skim.is_upload }),
  }
}
