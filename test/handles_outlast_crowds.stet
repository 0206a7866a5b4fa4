// Checks that what other tools do never costs a tool its connection or its handles, with the least
// memory for which that's promised. A client panics if its connection is closed.
import net
import random
import tasks
import ./harness {
  Client, expect_done_or_no_room, longest_track, piece_size, polygon, repeated, upload, with_server,
}

// What a tool in the crowd does, and then stops reading.
type Load = long_spans | shorter_spans | heavy_totals | many_measurements | unfinished_line

// Makes handle 1, and handle 2 from it.
fn join_crowd(port: net.Port, load: Load) -> Client {
  var client = Client.new(port)
  client.create(1, polygon(if load == :heavy_totals { 100 } else { 3 }))
  client.create(2, `"call":"all","of":[1,1,1]`)
  client
}

fn begin_load(client: Client, load: Load) {
  (count, query) = match load {
    :long_spans => (4, `"call":"spans","of":1,"group":"long"`)
    :shorter_spans => (4, `"call":"spans","of":1,"group":"shorter"`)
    :heavy_totals => (4, `"call":"measure","of":2,"group":"long"`)
    :many_measurements => (256, `"call":"spans","of":1,"group":"many"`)
    :unfinished_line => return client.socket.add(`{"call":"groups",` + " ".repeat(1_040_000))
  }

  for id in 0..count { client.send(query, id) }
}

// How many of them fill a line.
fn most_in_a_line(item: Str) -> Size { 1_048_000 / (item.size + 1) }

// Each is as long as a line may be, and is refused in some other way if there's room to read it.
fn send_the_longest_lines(edit client: Client) {
  lines = [
    (upload("long", "m1", repeated("null", most_in_a_line("null"))), "track_exists"),
    (upload("long", "m1", repeated("[0,0]", most_in_a_line("[0,0]"))), "track_exists"),
    (polygon(most_in_a_line("[0,0]")), "too_complex"),
    ("\"call\":\"all\",\"of\":[{repeated("9", most_in_a_line("9"))}]", "no_such_handle"),
  ]
  for id, (fields, error) in lines {
    client.send(fields, id)
    reply = client.receive()
    if not [error, "out_of_memory"].any(
      each => reply.starts_with("\{\"id\":{id},\"error\":\"{each}\"")
    ) {
      panic("got {reply}")
    }
  }
}

// Stores short tracks until one is refused, and returns their number.
fn fill_to_the_brim(edit client: Client) -> Int {
  var count = 0
  while client.try_to_store("filler", 400_000, "m{count}").contains(`"stored":true`) { count += 1 }
  count
}

// One tool is partway through a long upload, and another sends the longest lines.
fn write_in_a_crowd(port: net.Port, loads: [Load], is_full: Bool) {
  var uploader = Client.with_circle(port), writer = Client.with_circle(port)
  var readers = loads.map(load => join_crowd(port, load))
  for piece in 0..20 {
    _ = uploader.upload_piece("open", piece * piece_size, 40 * piece_size)
  }

  fillers = if is_full { fill_to_the_brim(edit writer) } else { 0 }

  for at, load in loads { begin_load(readers[at], load) }
  _ = tasks.sleep(1s)
  send_the_longest_lines(edit writer)
  for piece in 20..39 {
    reply = uploader.upload_piece("open", piece * piece_size, 40 * piece_size)
    expect_done_or_no_room(reply)
    if reply.contains(`"error"`) { break }
  }

  uploader.expect_handle_kept()
  writer.expect_handle_kept()
  for at, edit reader in readers {
    if loads[at] == :unfinished_line {
      reader.socket.add("\"id\":7}\n")
      reader.expect_reply(`{"id":7,`)
      reader.expect_handle_kept()
    }

    net.reset(reader.socket)
  }

  for filler in 0..fillers { writer.remove("filler", "m{filler}") }
}

fn write_in_every_crowd(port: net.Port) {
  var lab = Client.new(port), rng = random.new(1)
  lab.store("long", longest_track)
  lab.store("shorter", longest_track / 5)
  for number in 0..1000 {
    lab.send(upload("many", "m".repeat(90) + "{number}", frames: ""))
    lab.expect_reply(`"stored":true`)
  }

  for is_full in [false, true] {
    mixed = List.filled_by(50, _ => Load.all[rng.below(Load.all.size)])
    for loads in Load.all.map(load => List.filled(50, load)) + [mixed] {
      write_in_a_crowd(port, loads, is_full)
      wait_for_the_room(edit lab)
    }
  }
}

// Once the crowd has gone, its room is given back, but for some 25 MB that the runtime keeps.
fn wait_for_the_room(edit client: Client) {
  for _ in 0..100 {
    _ = tasks.sleep(200ms)
    if client.upload_piece("probe", 0, 7_000_000).contains(`"done"`) { return }
  }

  panic("the crowd's memory wasn't given back")
}

fn main() { with_server("500M", write_in_every_crowd) }
