// What the scripts share: a way to run the built server, and a client for it.
import exec
import net
import settings
import streams

pub const longest_track = 10_000_000
pub const piece_size = 100_000

// Runs `script` against a new server, which then has to shut down within `grace`.
// PROGRAM is the server's path, and PORT is a free port.
pub fn with_server<E>(memory: Setting, grace: Duration = 15s, script: fn(net.Port) fails E) {
  program = Env.get("PROGRAM") else panic("PROGRAM isn't set")
  port = settings.port("PORT") else panic("PORT isn't set")
  command = exec.any_program(program, ["--listen", "127.0.0.1:{port}"])
  memory_limit = exec.EnvVar { name: "STET_MEMORY", value: memory }
  start = exec.Start { output: :pipe, error: :inherit, settings: [memory_limit] }
  :started(server) = exec.start(command, start) else panic("the server didn't start")
  if Exec.stream(server, :output)?.next() is none { panic("the server didn't start") }

  script(port)

  if exec.stop(server, :term, grace) is not :exited(0) { panic("the server didn't stop cleanly") }
}

// ## The fields of common requests

pub fn circle(radius: Int) -> Text { "\"call\":\"circle\",\"center\":[0,0],\"radius\":{radius}" }

// Its corners are all at one spot, since only their number matters.
pub fn polygon(corner_count: Size, spot: Str = "[0,0]") -> Text {
  "\"call\":\"polygon\",\"corners\":[{repeated(spot, corner_count)}]"
}

// `frames` has no brackets around it.
pub fn upload(group: Str, animal: Str, frames: Str) -> Text {
  "\"call\":\"upload\",\"group\":\"{group}\",\"animal\":\"{animal}\",\"fps\":25,\"frames\":[{frames}]"
}

pub fn repeated(item: Str, count: Size) -> Text { List.filled(count, item).join(",") }

// ## Sending and receiving

pub unique type Client { pub socket: net.Conn, lines: streams.LineReader }

pub fn Client.new(port: net.Port) -> Client {
  Client {
    socket: net.connect("127.0.0.1", port),
    lines: streams.LineReader.new_fail_fast(1 << 20),
  }
}

pub fn Client.send(self, fields: Str, id: Int = 1) { @socket.add("\{\"id\":{id},{fields}}\n") }

pub fn Client.receive(edit self) -> Text {
  if not @socket.next_line(edit @lines) { panic("the server closed the connection") }
  @lines.line().utf8_lossy()
}

pub fn Client.expect_reply(edit self, part: Str) {
  reply = @receive()
  if not reply.contains(part) { panic("expected {part} in {reply}") }
}

pub fn Client.expect_closed(edit self) {
  if @socket.next_line(edit @lines) {
    panic("expected the end, and got {@lines.line().utf8_lossy()}")
  }
}

pub fn expect_done_or_no_room(reply: Str) {
  if not (reply.contains(`"done"`) or reply.contains(`"out_of_memory"`)) { panic("got {reply}") }
}

// ## Tracks

// Uploads part of a mouse that steps 5 mm, is lost for a frame and starts again.
pub fn Client.upload_piece(
  edit self,
  group: Str,
  start: Int,
  frame_count: Int,
  animal: Str = "m1",
) -> Text {
  frames = repeated("[0,0],[0,0],[3,4],null", piece_size / 4)
  @send(upload(group, animal, frames) + ",\"start\":{start},\"frame_count\":{frame_count}")
  @receive()
}

// Returns the last reply.
pub fn Client.try_to_store(edit self, group: Str, frame_count: Int, animal: Str = "m1") -> Text {
  var reply = ""
  for start in 0..frame_count by piece_size {
    reply = @upload_piece(group, start, frame_count, animal)
    if reply.contains(`"error"`) { break }
  }

  reply
}

pub fn Client.store(edit self, group: Str, frame_count: Int, animal: Str = "m1") {
  reply = @try_to_store(group, frame_count, animal)
  if not reply.contains(`"stored":true`) { panic("{group} wasn't stored: {reply}") }
}

pub fn Client.remove(edit self, group: Str, animal: Str = "m1") {
  @send("\"call\":\"remove\",\"group\":\"{group}\",\"animal\":\"{animal}\"")
  @expect_reply(`"done"`)
}

// ## Handles

// Makes a condition, which has to get that handle.
pub fn Client.create(edit self, handle: Int, condition: Str) {
  @send(condition)
  @expect_reply("\"handle\":{handle}}")
}

// Has a handle for `expect_handle_kept` to check.
pub fn Client.with_circle(port: net.Port) -> Client {
  var client = Client.new(port)
  client.create(1, circle(radius: 1))
  client
}

pub fn Client.expect_handle_kept(edit self) {
  @send(`"call":"release","handle":1`)
  @expect_reply(`"done"`)
}
