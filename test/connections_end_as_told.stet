// Checks two ways in which a connection ends. The simulated network has no memory limit to count
// connections by, and can't close just one side.
import net
import tasks
import ./harness { Client, upload, with_server }

const list_groups = `"call":"groups"`

fn expect_served(edit client: Client) {
  client.send(list_groups)
  client.expect_reply(`{"id":1,"done":`)
}

// 1 GB has room for 128.
fn connect_past_the_limit(port: net.Port) {
  var clients = List.filled_by(128, _ => Client.new(port))
  for edit client in clients { expect_served(edit client) }

  var extra = Client.new(port)
  extra.expect_reply(`{"error":"server_full",`)
  extra.expect_closed()

  _ = clients.pop()
  clients.push(connect_once_there_is_room(port))
  for edit client in clients { expect_served(edit client) }
}

fn connect_once_there_is_room(port: net.Port) -> Client {
  for _ in 0..25 {
    _ = tasks.sleep(200ms)
    var client = Client.new(port)
    client.send(list_groups)
    if not client.receive().contains(`"server_full"`) { return client }
  }

  panic("a closed connection's place wasn't given back")
}

// The upload is whole and valid, but has no newline.
fn close_within_a_line(port: net.Port) {
  var client = Client.new(port), other = Client.new(port)
  client.send(`"call":"still","speed":1`)
  client.socket.add("\{\"id\":2,{upload("new", "m1", "[0,0]")}}")
  _ = Net.shutdown(client.socket)
  client.expect_reply(`{"id":1,"done":{"handle":1}}`)
  client.expect_closed()

  other.send(`"call":"tracks","group":"new"`)
  other.expect_reply(`"error":"no_such_group"`)
}

fn main() {
  with_server("1G", connect_past_the_limit)
  with_server("1G", close_within_a_line)
}
