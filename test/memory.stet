// Has several tools compete for the built server's memory. Some may be refused, but each request
// has to be answered, and a client panics if its connection is closed.
import net
import ./harness { Client, longest_track, piece_size, with_server }

// Each of these would fit alone. Their pieces take turns.
fn upload_together(port: net.Port) {
  var tools = List.filled_by(3, _ => Client.new(port))
  var replies = List<Text>.filled(3, "")
  for start in 0..longest_track by piece_size {
    for at, edit tool in tools {
      if replies[at].contains(`"out_of_memory"`) { continue }
      replies[at] = tool.upload_piece("together{at}", start, longest_track)
    }
  }

  stored = replies.count(reply => reply.contains(`"stored":true`))
  refused = replies.count(reply => reply.contains(`"out_of_memory"`))
  if stored == 0 or stored + refused != 3 { panic("the uploads ended with {replies}") }
}

fn main() { with_server("500M", upload_together) }
