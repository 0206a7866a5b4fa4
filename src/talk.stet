// Handles one connection: it reads each line, and sends the replies.
import net
import tasks
import server/listener
import ./replies
import ./requests
import ./session { Session }

const max_line_size = 1 << 20

pub const options: listener.Options = listener.Options {
  shutdown_timeout: 10s,
  files_per_connection: 0,
  memory_per_connection: 4 * max_line_size,
}

pub fn handle_connection(edit connection: listener.Connection) {
  var session = Session.new()
  loop {
    connection.mark_idle()
    reply = match requests.parse(connection.read_line(max_line_size)) {
      :request(id, call) => session.answer(id, call) catch refusal { replies.refused(id, refusal) }
      :invalid(id, why) => replies.invalid(id, why)

      // The client may be speaking some other protocol, so this closes the connection.
      :not_a_request => return connection.send(
        replies.goodbye(
          "not_a_request",
          "a line must be a JSON object with a whole number as its id",
        )
      )
    }

    connection.send(reply)
  }
}

// The listener calls this whenever a connection ends, unless handle_connection returned normally.
pub fn send_goodbye(socket: net.Conn, reason: listener.EndReason) {
  goodbye = match reason {
    :full => replies.goodbye("server_full", "the server has no room for this connection")
    :too_long => replies.goodbye("line_too_long", "a line may have {max_line_size} bytes")
    :draining => replies.goodbye("shutting_down", "the server is shutting down")
    :idle | :stopped(_) | :closed | :aborted => return
  }

  _ = Net.write(socket, goodbye)
}
