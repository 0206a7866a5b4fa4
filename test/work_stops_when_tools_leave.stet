// Checks that the built server stops working for a tool that has gone. Work takes no time on the
// simulated network, so only a script can show this.
import json
import net
import tasks
import ./harness { Client, longest_track, polygon, with_server }

// Makes handle 2, which takes longer to judge the more corners it has.
fn create_wall(edit client: Client, corner_count: Size) {
  client.create(1, polygon(corner_count, spot: "[100,100]"))
  client.create(2, `"call":"near_wall","of":1,"within":1`)
}

// Asks for minutes of work, none of which has a result for many seconds.
fn begin_long_measurements(edit client: Client, call: Str) {
  create_wall(edit client, 1000)
  for id in 2..=17 {
    client.send("\"call\":\"{call}\"," + `"of":2,"group":"long"`, id)
  }
}

type Exit = closes | resets | closes_within_a_line | closes_one_side_first | sends_nonsense

// The socket is closed as this returns.
fn leave(port: net.Port, call: Str, exit: Exit) {
  var client = Client.new(port)
  begin_long_measurements(edit client, call)
  match exit {
    :closes => {}
    :resets => net.reset(client.socket)
    :closes_within_a_line => client.socket.add(`{"id":1,`)
    :closes_one_side_first => {
      _ = Net.shutdown(client.socket)
      _ = tasks.sleep(300ms)
    }
    :sends_nonsense => client.socket.add("goodbye\n")
  }
}

// A tool that has only closed its sending side still gets its result, after a wait of seconds.
fn stay_and_listen(edit client: Client) {
  create_wall(edit client, 300)
  client.send(`"call":"measure","of":2,"group":"long"`)
  _ = Net.shutdown(client.socket)
  reply = client.receive()
  if json.parse(reply).at("result").at("outside").int() != 7_500_000 { panic("got {reply}") }
  client.expect_reply(`"done"`)
}

// A shutdown would wait over 9 s for any measurement that's still running.
fn main() {
  with_server("2G", grace: 7s, port => {
    var lab = Client.new(port)
    lab.store("long", longest_track)
    stay_and_listen(edit lab)
    for exit in Exit.all {
      for call in ["measure", "spans"] { leave(port, call, exit) }
    }

    _ = tasks.sleep(500ms)
  })
}
