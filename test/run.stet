// Tries the built server on real sockets, with the longest track, many clients and a memory limit.
// PROGRAM is its path, and PORT is a free port.
import exec
import net
import settings
import streams

const longest_track = 10_000_000
const piece_size = 100_000

unique type Client { socket: net.Conn, lines: streams.LineReader }

fn Client.new(port: net.Port) -> Client {
  Client {
    socket: net.connect("127.0.0.1", port),
    lines: streams.LineReader.new_fail_fast(1 << 20),
  }
}

fn Client.send(self, fields: Str) { @socket.add("\{\"id\":1,{fields}}\n") }

fn Client.receive(edit self) -> Text {
  if not @socket.next_line(edit @lines) { panic("the server closed the connection") }
  @lines.line().utf8_lossy()
}

fn Client.expect_reply(edit self, part: Str) {
  reply = @receive()
  if not reply.contains(part) { panic("expected {part} in {reply}") }
}

// Uploads a mouse that steps 5 mm, is lost for a frame and starts again. Returns the last reply.
fn Client.upload(edit self, group: Str, frame_count: Int) -> Text {
  frames = List.filled(piece_size / 4, "[0,0],[0,0],[3,4],null").join(",")
  var reply = ""
  for start in 0..frame_count by piece_size {
    @send(
      `"call":"upload","animal":"m1","fps":25,`
        + "\"group\":\"{group}\",\"start\":{start},\"frame_count\":{frame_count},\"frames\":[{frames}]"
    )
    reply = @receive()
    if reply.contains(`"error"`) { break }
  }

  reply
}

fn Client.store(edit self, group: Str, frame_count: Int) {
  reply = @upload(group, frame_count)
  if not reply.contains(`"stored":true`) { panic("{group} wasn't stored: {reply}") }
}

fn Client.create_circle(edit self) {
  @send(`"call":"circle","center":[0,0],"radius":5`)
  @expect_reply(`"handle":1`)
}

fn measure_the_longest_track(port: net.Port) {
  var client = Client.new(port)
  client.store("long", longest_track)
  client.create_circle()
  client.send(`"call":"measure","of":1,"group":"long"`)
  client.expect_reply(
    `"inside":7500000,"outside":0,"unknown":2500000,"seconds":300000.000,"distance":12500000.000`
  )
  client.expect_reply(`"done"`)

  client.send(`"call":"spans","of":1,"group":"long"`)
  for _ in 1..5000 { client.expect_reply(`"more":true`) }
  client.expect_reply(`"end":10000000,"verdict":"unknown"}],"more":false`)
  client.expect_reply(`"done"`)
}

// Each client closes its sending side, as a pipe into netcat does, and still gets its results.
fn serve_many_clients(port: net.Port) {
  var clients = List.filled_by(50, _ => Client.new(port))
  clients[0].store("short", piece_size)
  for edit client in clients {
    client.create_circle()
    client.send(`"call":"measure","of":1,"group":"short"`)
    _ = Net.shutdown(client.socket)
  }

  for edit client in clients {
    client.expect_reply(`"inside":75000,`)
    client.expect_reply(`"done"`)
  }
}

// A track that doesn't fit is refused, and its connection carries on.
fn fill_the_memory(port: net.Port) {
  var client = Client.new(port)
  for number in 0..5 {
    reply = client.upload("filler{number}", longest_track)
    if reply.contains(`"out_of_memory"`) { return client.create_circle() }
  }

  panic("more tracks were stored than fit")
}

fn main() {
  program = Env.get("PROGRAM") else panic("PROGRAM isn't set")
  port = settings.port("PORT") else panic("PORT isn't set")
  command = exec.any_program(program, ["--listen", "127.0.0.1:{port}"])
  memory_limit = exec.EnvVar { name: "STET_MEMORY", value: "500M" }
  start = exec.Start { output: :pipe, error: :inherit, settings: [memory_limit] }
  :started(server) = exec.start(command, start) else panic("the server didn't start")
  if Exec.stream(server, :output)?.next() is none { panic("the server didn't start") }

  measure_the_longest_track(port)
  serve_many_clients(port)
  fill_the_memory(port)

  if exec.stop(server, :term, 15s) is not :exited(0) { panic("the server didn't stop cleanly") }
}
