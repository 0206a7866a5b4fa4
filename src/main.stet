// mousetrack --listen HOST:PORT
//
// Measures recorded mouse tracks. README.md describes the protocol.
import cli
import net
import tasks
import server/config
import server/listener
import ./library { Groups, Library }
import ./memory
import ./session { Session }
import ./streaming { Streams }
import ./talk

// The session claims when each of these calls is made, so nothing else may make one.
claim never uses Groups.add except [Session.add_piece]
claim never uses Groups.remove except [Session.answer]
claim never uses Streams.open except [Session.answer]
claim never uses Streams.cancel except [Session.answer]

// By itself, this overlooks all that's in the ledger: unfinished uploads, long lines and
// measurements.
claim never uses config.has_memory_for_growth except [memory.fits_as_data]

data Options is cli.Cli {
  listen: net.Address,  // where analysis tools connect
}

// The exit code is 2 for a bad option, and 1 for any other failure.
fn main() {
  Options { listen: address } = cli.read<Options>("mousetrack")
  with Library = library.new() {
    has_listened = listener.serve(
      address.host,
      address.port,
      talk.options(),
      port => Console.line("listening on {address.line_with_port(port)}"),
      connection => talk.handle_connection(edit connection),
      talk.send_goodbye,
    )
    if not has_listened { tasks.quit(1) }
  }
}
