// What the scenes share: the lines that a tool sends, and ways to send them and read the replies.
// A helper that sends takes the name of a connection, which is opened when it's first used.
import json
import server/scenarios { wait, write_bytes }

// ## Requests

pub fn request(id: Int, call: Str, fields: Str) -> Text {
  "\{\"id\":{id},\"call\":\"{call}\",{fields}}"
}

// Every track is in the group "control". `frames` is a JSON list.
pub fn upload(
  animal: Str,
  frames: Str,
  fps: Str = "1",
  start: Int? = none,
  frame_count: Int? = none,
) -> Text {
  var fields = "\"group\":\"control\",\"animal\":\"{animal}\",\"fps\":{fps},\"frames\":{frames}"
  if start is some(first) { fields.add(",\"start\":{first}") }
  if frame_count is some(count) { fields.add(",\"frame_count\":{count}") }
  request(1, "upload", fields)
}

// Part of a track of four frames.
pub fn piece(animal: Str, start: Int, frames: Str) -> Text {
  upload(animal, frames, start: start, frame_count: 4)
}

// Writes a number of thousandths with three decimal places.
pub fn decimal(thousandths: Int) -> Text {
  "{thousandths / 1000}.{(thousandths % 1000).zero_pad(3)}"
}

// Writes a list of frames, from each one's x, or a dash where it's lost.
pub fn along_x(xs: Str) -> Text {
  "[{xs.words().map(x => if x == "-" { "null" } else { "[{x},0]" }).join(",")}]"
}

pub fn list_tracks(id: Int) -> Text { request(id, "tracks", `"group":"control"`) }

pub fn remove(animal: Str) -> Text {
  request(1, "remove", `"group":"control",` + "\"animal\":\"{animal}\"")
}

pub fn release(handle: Int) -> Text { request(1, "release", "\"handle\":{handle}") }

pub fn measure(id: Int, handle: Int, animal: Str? = none) -> Text {
  request(id, "measure", query(handle, animal))
}

pub fn list_spans(id: Int, handle: Int, animal: Str? = none) -> Text {
  request(id, "spans", query(handle, animal))
}

fn query(handle: Int, animal: Str?) -> Text {
  "\"of\":{handle},\"group\":\"control\"" + (animal.map(name => ",\"animal\":\"{name}\"") else "")
}

pub fn cancel(measurement: Int) -> Text { request(1, "cancel", "\"measurement\":{measurement}") }

// ## Sending

// Sends lines together on the named connection, and returns the lines that come back.
pub fn send_all(connection: Str, lines: [Text]) -> List<Text> {
  text = lines.map(line => line + "\n").join("")
  write_bytes(connection, text, 1s).bytes().utf8_lossy().lines().map(line => Text(line))
}

// Sends a request that has one reply, and returns that.
pub fn send(connection: Str, line: Str) -> Text {
  [reply] = send_all(connection, [line]) else panic("expected one reply to {line}")
  reply
}

// Sends lines, and leaves the replies unread.
pub fn send_unread(connection: Str, lines: [Text]) {
  _ = write_bytes(connection, lines.map(line => line + "\n").join(""), 0s)
  wait(1s)
}

// Sends an upload that has to complete a track.
pub fn store(connection: Str, line: Str) { expect send(connection, line).contains(`"stored":true`) }

// Makes a condition, and returns its handle.
pub fn create(connection: Str, call: Str, fields: Str) -> Int {
  json.parse(send(connection, request(1, call, fields))).at("done").at("handle").int()
}

pub fn create_probe(connection: Str) -> Int {
  create(connection, "circle", `"center":[0,0],"radius":1`)
}

// Uploads enough animals that their results can't all be sent unless the client reads.
pub fn upload_large_group(connection: Str) -> List<Text> {
  animals = List.filled_by(900, number => "{"m".repeat(90)}{number.zero_pad(3)}")
  for batch in animals.chunks(300) {
    _ = send_all(connection, batch.map(name => upload(name, "[[0,0],[0,0]]")))
  }

  animals
}

// ## Reading replies

pub fn error_of(reply: Str) -> Text? {
  json.parse(reply).at("error").opt_text().map(word => Text(word))
}

pub fn replies_to(id: Int, replies: [Text]) -> List<Text> {
  replies.filter(reply => reply.starts_with("\{\"id\":{id},"))
}

// Expects a result for each animal, in order, and then the end.
pub fn expect_whole_stream(replies: [Text], animals: [Text], inside: Int) {
  expect replies.size == animals.size + 1
  for at, animal in animals {
    reply = json.parse(replies[at])
    expect reply.at("result").at("animal").text() == animal
    expect reply.at("result").at("inside").int() == inside
  }

  expect json.parse(replies[animals.size]).at("done").at("animals").int() == animals.size
}

// Takes one animal's pages off the front of the replies to `spans`, and draws its frames, with #
// for inside, a dot for outside and ? for unknown.
pub fn read_spans(edit replies: List<Text>, animal: Str) -> Text {
  var drawing = ""
  loop {
    reply = replies.remove(0)
    page = json.parse(reply)
    expect page.at("result").at("animal").text() == animal
    for span in page.at("result").at("spans").items() {
      mark = match span.at("verdict").text() {
        "inside" => "#"
        "outside" => "."
        "unknown" => "?"
        else => panic("there are three verdicts")
      }

      (start, end) = (span.at("start").int(), span.at("end").int())
      expect start == drawing.size and start < end
      expect not drawing.ends_with(mark)
      drawing.add(mark.repeat(end - start))
    }

    if not page.at("result").at("more").bool() { return drawing }
  }
}

// ## Asking about one animal

// Asks about the whole group, and returns the results for that animal.
fn results_for(connection: Str, line: Str, animal: Str) -> List<Text> {
  send_all(connection, [Text(line)]).filter(reply => reply.contains("\"animal\":\"{animal}\""))
}

pub fn draw(connection: Str, handle: Int, animal: Str = "m1") -> Text {
  var pages = results_for(connection, list_spans(2, handle), animal)
  read_spans(edit pages, animal)
}

pub fn expect_totals(connection: Str, handle: Int, totals: Str, animal: Str = "m1") {
  expect results_for(connection, measure(2, handle), animal)[0].contains(totals)
}
