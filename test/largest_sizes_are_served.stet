// Checks that the built server measures the longest track, with the longest times, serves many
// clients at once, and refuses a track that doesn't fit.
import net
import ./harness { Client, circle, longest_track, piece_size, with_server }

fn measure_the_longest_track(port: net.Port) {
  var client = Client.new(port)
  client.store("long", longest_track)
  client.create(1, circle(radius: 5))
  client.send(`"call":"measure","of":1,"group":"long"`)
  client.expect_reply(
    `"inside":7500000,"outside":0,"unknown":2500000,"seconds":300000.000,"distance":12500000.000`
  )
  client.expect_reply(`"done"`)

  client.send(`"call":"spans","of":1,"group":"long"`)
  for _ in 1..5000 { client.expect_reply(`"more":true`) }
  client.expect_reply(`"end":10000000,"verdict":"unknown"}],"more":false`)
  client.expect_reply(`"done"`)
}

fn expect_long_totals(edit client: Client, handle: Int, condition: Str, totals: Str) {
  client.create(handle, condition)
  client.send("\"of\":{handle}," + `"call":"measure","group":"long"`)
  client.expect_reply(totals)
  client.expect_reply(`"done"`)
}

// These would take hours if the work for each frame grew with `over`, `max_break` or `lasting`.
fn try_the_longest_times(port: net.Port) {
  cases = [
    (`"call":"still","speed":1,"over":200000`, `"inside":3750000,"outside":0,`),
    (`"call":"bouts","of":1,"at_least":2,"max_break":10000000`, `"longest_visit":150000.000,`),
    (`"call":"moving","speed":1,"over":10000000`, `"unknown":10000000,`),
    // The highest speed times these 9,999,996 steps doesn't fit in an Int.
    (`"call":"still","speed":1000000,"over":399999.84`, `"inside":2,"outside":0,`),
    // Only frames 4,999,998 and 5,000,001 are inside that one.
    (`"call":"after","of":4,"lasting":10000000`, `"inside":3750001,"outside":0,`),
    (`"call":"window","from":0,"to":1`, `"inside":19,`),
    (`"call":"after","of":6,"lasting":200000`, `"inside":3750019,"outside":0,`),
  ]
  var client = Client.new(port)
  for at, (condition, totals) in cases {
    expect_long_totals(edit client, at + 1, condition, totals)
  }
}

// Each client closes its sending side, as a pipe into netcat does, and still gets its results.
fn serve_many_clients(port: net.Port) {
  var clients = List.filled_by(50, _ => Client.new(port))
  clients[0].store("short", piece_size)
  for edit client in clients {
    client.create(1, circle(radius: 5))
    client.send(`"call":"measure","of":1,"group":"short"`)
    _ = Net.shutdown(client.socket)
  }

  for edit client in clients {
    client.expect_reply(`"inside":75000,`)
    client.expect_reply(`"done"`)
  }
}

// A track that doesn't fit is refused, and its connection carries on.
fn fill_the_memory(port: net.Port) {
  var client = Client.new(port)
  for number in 0..5 {
    reply = client.try_to_store("filler{number}", longest_track)
    if reply.contains(`"out_of_memory"`) { return client.create(1, circle(radius: 5)) }
  }

  panic("more tracks were stored than fit")
}

fn main() {
  with_server("500M", port => {
    measure_the_longest_track(port)
    try_the_longest_times(port)
    serve_many_clients(port)
    fill_the_memory(port)
  })
}
