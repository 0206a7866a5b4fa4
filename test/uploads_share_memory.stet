// Checks that uploads which compete for too little memory are each answered, that one of them gets
// through, and that their room is given back. A client panics if its connection is closed.
import net
import random
import ./harness { Client, expect_done_or_no_room, longest_track, piece_size, polygon, with_server }

// Each of these would fit alone. Their pieces take turns.
fn upload_together(port: net.Port) {
  var tools = List.filled_by(3, _ => Client.new(port))
  var replies = List<Text>.filled(3, "")
  for start in 0..longest_track by piece_size {
    for at, edit tool in tools {
      if replies[at].contains(`"out_of_memory"`) { continue }
      replies[at] = tool.upload_piece("together{at}", start, longest_track)
    }
  }

  stored = replies.count(reply => reply.contains(`"stored":true`))
  refused = replies.count(reply => reply.contains(`"out_of_memory"`))
  if stored == 0 or stored + refused != 3 { panic("the uploads ended with {replies}") }
}

// A tool that's partway through an upload, unless `sent` is `frame_count`.
unique type Tool { client: Client, group: Text = "", sent: Int = 0, frame_count: Int = 0 }

// With this much memory, it fits if little else is there.
const crowded_memory = "300M"
const largest_fit = 7_000_000

// Returns true if that stored the track.
fn Tool.send_piece(edit self) -> Bool {
  reply = @client.upload_piece(@group, @sent, @frame_count)
  expect_done_or_no_room(reply)
  @sent = if reply.contains(`"done"`) { @sent + piece_size } else { @frame_count }
  reply.contains(`"stored":true`)
}

// They take about 4 MB.
fn create_polygons(edit client: Client) {
  condition = polygon(1000)
  for _ in 0..500 {
    client.send(condition)
    expect_done_or_no_room(client.receive())
  }
}

// Tools upload tracks of any size, abandon them, make handles and leave, in a drawn order.
// Returns the groups that were stored.
fn act_at_random(port: net.Port, seed: Int) -> List<Text> {
  var rng = random.new(seed), stored = List<Text>()
  var tools = List.filled_by(8, _ => Tool { client: Client.new(port) })
  for step in 0..400 {
    edit tool = tools[rng.below(tools.size)]
    match rng.below(100) {
      0 => tool = Tool { client: Client.new(port) }
      1 => tool.sent = tool.frame_count
      2..=5 => create_polygons(edit tool.client)
      else => {
        if tool.sent == tool.frame_count {
          tool.group = "step{step}"
          tool.sent = 0
          tool.frame_count = (1 + rng.below(largest_fit / piece_size)) * piece_size
        }

        if tool.send_piece() { stored.push(tool.group) }
      }
    }
  }

  stored
}

// However the uploads ended, all of their room is given back.
fn expect_room_given_back(port: net.Port, seed: Int) {
  var client = Client.new(port)
  for group in act_at_random(port, seed) { client.remove(group) }
  client.store("largest", largest_fit)
  client.remove("largest")
}

fn main() {
  with_server(crowded_memory, port => {
    for seed in 0..2 { expect_room_given_back(port, seed) }
  })

  with_server("500M", upload_together)
}
