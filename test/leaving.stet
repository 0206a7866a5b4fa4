// Checks that the built server stops working for a tool that has gone. Work takes no time on the
// simulated network, so only a script can show this.
import net
import tasks
import ./harness { Client, with_server }

// Asks for minutes of work, none of which has a result for many seconds.
fn begin_long_measurements(edit client: Client) {
  corners = List.filled(1000, "[100,100]").join(",")
  client.send("\"call\":\"polygon\",\"corners\":[{corners}]")
  client.expect_reply(`"handle":1`)
  client.send(`"call":"near_wall","of":1,"within":1`)
  client.expect_reply(`"handle":2`)
  for id in 2..=17 { client.send(`"call":"measure","of":2,"group":"long"`, id) }
}

fn leave(port: net.Port) {
  var client = Client.new(port)
  begin_long_measurements(edit client)
}

// A shutdown would wait over 9 s for any measurement that's still running.
fn main() {
  with_server("500M", grace: 7s, port => {
    var lab = Client.new(port)
    lab.store("long", harness.longest_track)
    leave(port)
    _ = tasks.sleep(500ms)
  })
}
