// Handles one connection: it reads each line, and sends the replies.
import net
import tasks
import server/listener
import ./jobs
import ./replies
import ./requests
import ./session { Session }
import ./streaming { Streams }

const max_line_size = 1 << 20
const probe_interval = 1s

pub const options: listener.Options = listener.Options {
  idle_timeout: forever,  // Handles end with their connection, so it has to outlast a long pause.
  read_timeout: 60s,
  shutdown_timeout: 10s,
  files_per_connection: 0,
  memory_per_connection: 4 * max_line_size,
}

pub fn handle_connection(edit connection: listener.Connection) {
  with Streams = streaming.new() {
    tasks.cancel_when(() => serve_requests(edit connection), jobs.run_all)
  }
}

fn serve_requests(edit connection: listener.Connection) {
  var session = Session.new()
  loop {
    send_results(edit connection)
    line = connection.read_line_or(
      max_line_size,
      Streams.changes(),
      () => Streams.has_output(),
    ) catch :closed {
      return send_remaining_results(edit connection)
    }

    // A line that can't be answered under its own id closes the connection. The client may be
    // speaking some other protocol, or would take the answer for its running measurement's.
    request = requests.parse(line else continue) else return connection.send(
      replies.goodbye("not_a_request", "a line must be a JSON object with a whole number as its id")
    )
    if Streams.is_open(request.id) {
      return connection.send(replies.goodbye("id_in_use", "a running measurement has that id"))
    }

    if reply_to(edit session, request) is some(reply) { connection.send(reply) }
  }
}

fn reply_to(edit session: Session, request: requests.Request) -> Text? {
  // Nothing that was sent before an invalid upload is left for a later piece to continue.
  claim if request.body is :invalid(_, is_upload) {
    if is_upload { session.upload is none } else { identical(session, old session) }
  }

  match request.body {
    :invalid(why, is_upload) => {
      if is_upload { session.drop_upload() }
      replies.invalid(request.id, why)
    }
    :call(call) => session.answer(request.id, call) catch refusal {
      replies.refused(request.id, refusal)
    }
  }
}

fn send_results(edit connection: listener.Connection) {
  if Streams.has_output() { connection.send(Streams.take_output()) }

  // A shutdown waits for a connection unless it's marked.
  if Streams.is_idle() { connection.mark_idle() }
}

// A client may close its sending side and go on reading. Only a send can show that it has really
// gone, so while no result is ready it's sent spaces, which JSON allows before the next reply.
fn send_remaining_results(edit connection: listener.Connection) {
  while not Streams.is_idle() {
    connection.flush()
    if Streams.changes().wait_until(probe_interval, () => Streams.has_output()) {
      send_results(edit connection)
    } else if tasks.is_canceled() {
      fail listener.EndReason.aborted
    } else {
      connection.send(" ")
    }
  }
}

// The listener calls this whenever a connection ends, unless handle_connection returned normally.
pub fn send_goodbye(socket: net.Conn, reason: listener.EndReason) {
  goodbye = match reason {
    :full => replies.goodbye("server_full", "the server has no room for this connection")
    :too_long => replies.goodbye("line_too_long", "a line may have {max_line_size} bytes")
    :draining => replies.goodbye("shutting_down", "the server is shutting down")
    :idle | :stopped(_) | :closed | :aborted => return
  }

  _ = Net.write(socket, goodbye)
}
