// What the scenes share: the lines that a tool sends, and ways to send them and read the replies.
// A helper that sends takes the name of a connection, which is opened when it's first used.
import json
import server/scenarios { wait, write_bytes }

// ## Requests

pub fn request(id: Int, call: Str, fields: Str) -> Text {
  "\{\"id\":{id},\"call\":\"{call}\",{fields}}"
}

// A request to upload a track of one frame a second to the group "control".
pub fn upload(animal: Str, frames: Str) -> Text {
  request(1, "upload", `"group":"control","fps":1,` + "\"animal\":\"{animal}\",\"frames\":{frames}")
}

pub fn remove(animal: Str) -> Text {
  request(1, "remove", `"group":"control",` + "\"animal\":\"{animal}\"")
}

pub fn release(handle: Int) -> Text { request(1, "release", "\"handle\":{handle}") }

pub fn measure(id: Int, handle: Int) -> Text {
  request(id, "measure", "\"of\":{handle}," + `"group":"control"`)
}

pub fn cancel(measurement: Int) -> Text { request(1, "cancel", "\"measurement\":{measurement}") }

// ## Sending

// Sends lines together on the named connection, and returns the lines that come back.
pub fn send_all(connection: Str, lines: [Text]) -> List<Text> {
  text = lines.map(line => line + "\n").join("")
  write_bytes(connection, text, 1s).bytes().utf8_lossy().lines().map(line => Text(line))
}

// Sends a request that has one reply, and returns that.
pub fn send(connection: Str, line: Str) -> Text {
  [reply] = send_all(connection, [line]) else panic("expected one reply to {line}")
  reply
}

// Sends lines, and leaves the replies unread.
pub fn send_unread(connection: Str, lines: [Text]) {
  _ = write_bytes(connection, lines.map(line => line + "\n").join(""), 0s)
  wait(1s)
}

// Makes a condition, and returns its handle.
pub fn create(connection: Str, call: Str, fields: Str) -> Int {
  json.parse(send(connection, request(1, call, fields))).at("done").at("handle").int()
}

// Uploads enough animals that their results can't all be sent unless the client reads.
pub fn upload_large_group(connection: Str) -> List<Text> {
  animals = List.filled_by(900, number => "{"m".repeat(90)}{number.zero_pad(3)}")
  for batch in animals.chunks(300) {
    _ = send_all(connection, batch.map(name => upload(name, "[[0,0],[0,0]]")))
  }

  animals
}

// ## Reading replies

pub fn error_of(reply: Str) -> Text? {
  json.parse(reply).at("error").opt_text().map(word => Text(word))
}

pub fn replies_to(id: Int, replies: [Text]) -> List<Text> {
  replies.filter(reply => reply.starts_with("\{\"id\":{id},"))
}

// Expects a result for each animal, in order, and then the end.
pub fn expect_whole_stream(replies: [Text], animals: [Text], inside: Int) {
  expect replies.size == animals.size + 1
  for at, animal in animals {
    reply = json.parse(replies[at])
    expect reply.at("result").at("animal").text() == animal
    expect reply.at("result").at("inside").int() == inside
  }

  expect json.parse(replies[animals.size]).at("done").at("animals").int() == animals.size
}

// Draws an animal's frames, with # for inside, a dot for outside and ? for unknown.
pub fn draw(connection: Str, handle: Int, animal_at: Int = 0) -> Text {
  replies = send_all(connection, [request(2, "spans", "\"of\":{handle}," + `"group":"control"`)])
  var drawing = ""
  for span in json.parse(replies[animal_at]).at("result").at("spans").items() {
    mark = match span.at("verdict").text() {
      "inside" => "#"
      "outside" => "."
      else => "?"
    }

    drawing.add(mark.repeat(span.at("end").int() - span.at("start").int()))
  }

  drawing
}

pub fn expect_totals(connection: Str, handle: Int, totals: Str, animal_at: Int = 0) {
  expect send_all(connection, [measure(2, handle)])[animal_at].contains(totals)
}
