// Checks that a track that's sent in one long line is answered, and its tool keeps its handles,
// while others read the spans of the longest tracks. A client panics if its connection is closed.
import net
import tasks
import ./harness { Client, expect_done_or_no_room, longest_track, repeated, upload, with_server }

fn read_spans_slowly(edit client: Client) {
  for id in 2..=5 { client.send(`"call":"spans","of":1,"group":"long"`, id) }
  for _ in 0..600 {
    if client.receive().contains(`"error"`) { return }
    _ = tasks.sleep(10ms)
  }
}

fn upload_in_one_line(edit client: Client, number: Int) {
  client.send(upload("new", "m{number}", repeated("[123,200]", 100_000)))
  expect_done_or_no_room(client.receive())
  client.expect_handle_kept()
}

fn upload_while_others_read(port: net.Port) {
  var lab = Client.new(port)
  for number in 0..5 { lab.store("long", longest_track, animal: "m{number}") }
  var tools = List.filled_by(16, _ => Client.with_circle(port))
  tasks.each(edit tools, (at, tool) => {
    if at < 12 {
      _ = tasks.sleep(300ms * at)
      read_spans_slowly(edit tool)
    } else {
      _ = tasks.sleep(300ms * at + 2s)
      upload_in_one_line(edit tool, at)
    }
  })
}

fn main() { with_server("1G", upload_while_others_read) }
