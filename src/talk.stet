// Handles one connection: it reads each line, and sends the replies.
import net
import tasks
import server/listener
import ./jobs
import ./long_line { LongLine }
import ./memory { short_line_size }
import ./refusal { Goodbye }
import ./replies
import ./requests { NotARequest, Request }
import ./session { Session }
import ./streaming { Streams }

const max_line_size = 1 << 20
const probe_interval = 1s

pub fn options() -> listener.Options {
  listener.Options {
    max_connections: memory.max_connections(),
    idle_timeout: forever,  // Handles end with their connection, so it has to outlast a long pause.
    read_timeout: 60s,
    shutdown_timeout: 10s,
    files_per_connection: 0,

    // The listener counts this much for each unfinished line, and closes those connections if it
    // comes to an eighth of the memory.
    memory_per_connection: memory.bytes_per_connection,
  }
}

pub fn handle_connection(edit connection: listener.Connection) {
  with Streams = streaming.new() {
    tasks.cancel_when(() => serve_requests(edit connection), jobs.run_all)
  }
}

fn serve_requests(edit connection: listener.Connection) {
  var session = Session.new()
  loop {
    // A line that can't be answered under its own id closes the connection. The client may be
    // speaking some other protocol, or would take the answer for its running measurement's.
    request = read_request(edit connection) catch e {
      return match e {
        NotARequest(line) => connection.send(replies.goodbye(:not_a_request, line.why))
        listener.EndReason(:closed) => send_remaining_results(edit connection)
        listener.EndReason(reason) => fail reason
      }
    }

    if Streams.is_open(request.id) { return connection.send(replies.goodbye(:id_in_use)) }

    if session.reply_to(request) is some(reply) { connection.send(reply) }
  }
}

fn read_request(edit connection: listener.Connection) -> Request {
  line = read_short_line(edit connection) catch :too_long {
    return read_long_request(edit connection)
  }

  requests.parse(line)
}

fn read_long_request(edit connection: listener.Connection) -> Request {
  var line = LongLine.new()
  for _ in 0..max_line_size / short_line_size {
    rest = read_short_line(edit connection) catch :too_long {
      line.add(connection.read_exact(short_line_size))
      continue
    }

    line.add(rest)
    return line.into_request()
  }

  fail listener.EndReason.too_long
}

// Sends results while it waits. If the line is too long, none of it is consumed.
fn read_short_line(edit connection: listener.Connection) -> List<u8> {
  loop {
    send_results(edit connection)
    found = connection.read_line_or(short_line_size, Streams.changes(), () => Streams.has_output())
    if take found is some(line) { return line }
  }
}

fn send_results(edit connection: listener.Connection) {
  if Streams.has_output() { connection.send(Streams.take_output()) }

  // A shutdown waits for a connection unless it's marked.
  if Streams.is_idle() { connection.mark_idle() }
}

// A client may close its sending side and go on reading. Only a send can show that it has really
// gone, so while no result is ready it's sent spaces, which JSON allows before the next reply.
fn send_remaining_results(edit connection: listener.Connection) {
  while not Streams.is_idle() {
    connection.flush()
    if Streams.changes().wait_until(probe_interval, () => Streams.has_output()) {
      send_results(edit connection)
    } else if tasks.is_canceled() {
      fail listener.EndReason.aborted
    } else {
      connection.send(" ")
    }
  }
}

// The listener calls this whenever a connection ends, unless handle_connection returned normally.
pub fn send_goodbye(socket: net.Conn, reason: listener.EndReason) {
  goodbye: Goodbye = match reason {
    :full => :server_full
    :too_long => :line_too_long
    :draining => :shutting_down
    :idle | :stopped(_) | :closed | :aborted => return
  }

  _ = Net.write(socket, replies.goodbye(goodbye))
}

expect Goodbye.line_too_long.message == "a line may have {max_line_size} bytes"
