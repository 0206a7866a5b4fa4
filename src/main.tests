// These tests run the real main on a simulated network and clock.
import json
import runtime
import tasks
import server/scenarios { checkpoint, close, send_sigterm, wait, write_bytes }
import ./model { Question, Rate, Recording, Shape, Spot, Time }
import ./scenes/client {
  create, decimal, error_of, expect_whole_stream, list_spans, measure, piece, read_spans, release,
  replies_to, request, send, send_all, send_unread, upload, upload_large_group,
}

pub fn with_server(scenario: fn()) {
  scenarios.run(main, settings: ["--listen", "127.0.0.1:8090"], scenario)
}

// ## What a client reads, against the slow model

fn position(spot: Spot) -> Text { "[{spot.x},{spot.y}]" }

fn store_in_pieces(connection: Str, animal: Str, recording: Recording, piece_size: Int) {
  frames = recording.positions.map(frame => frame.map(position) else "null")
  fps = decimal(recording.rate.millihertz)
  for start in 0..max(frames.size, 1) by piece_size {
    end = min(start + piece_size, frames.size)
    line = upload(animal, "[{frames[start..end].join(",")}]", fps, start, frames.size)
    expect send(connection, line)
      == "\{\"id\":1,\"done\":\{\"frames\":{end},\"stored\":{end == frames.size}}}"
  }
}

fn create_zone(connection: Str, shape: Shape) -> Int {
  match shape {
    :circle(center, radius) => create(
      connection,
      "circle",
      "\"center\":{position(center)},\"radius\":{decimal(radius * 500)}",
    )
    :rectangle(a, b) =>
      create(connection, "rectangle", "\"from\":{position(a)},\"to\":{position(b)}")
    :polygon(corners) =>
      create(connection, "polygon", "\"corners\":[{corners.map(position).join(",")}]")
  }
}

// Makes a condition, and then releases the handles that it was made from.
fn create_from(connection: Str, parts: [Int], call: Str, fields: Str) -> Int {
  handle = create(connection, call, fields)
  for part in parts { expect error_of(send(connection, release(part))) is none }
  handle
}

fn optional_time(field: Str, time: Time?, rate: Rate) -> Text {
  if time is some(given) { ",\"{field}\":{decimal(given.milliseconds(rate))}" } else { "" }
}

fn ask(connection: Str, question: Question, rate: Rate) -> Int {
  match question {
    :in_zone(shape) => create_zone(connection, shape)
    :near_wall(shape, within) => {
      of = create_zone(connection, shape)
      create_from(connection, [of], "near_wall", "\"of\":{of},\"within\":{decimal(within * 500)}")
    }
    :window(from, length) => {
      start = from.milliseconds(rate)
      end = start + length.milliseconds(rate)
      create(connection, "window", "\"from\":{decimal(start)},\"to\":{decimal(end)}")
    }
    :still(speed, over) | :opposite(:still(speed, over)) => create(
      connection,
      if question is :still(_, _) { "still" } else { "moving" },
      "\"speed\":{decimal(speed.micrometers(rate))}" + optional_time("over", over, rate),
    )
    :opposite(part) => {
      of = ask(connection, part, rate)
      create_from(connection, [of], "not", "\"of\":{of}")
    }
    :bouts(part, at_least, max_break) => {
      of = ask(connection, part, rate)
      fields = "\"of\":{of},\"at_least\":{decimal(at_least.milliseconds(rate))}"
      create_from(connection, [of], "bouts", fields + optional_time("max_break", max_break, rate))
    }
    :after(part, lasting) => {
      of = ask(connection, part, rate)
      create_from(
        connection,
        [of],
        "after",
        "\"of\":{of},\"lasting\":{decimal(lasting.milliseconds(rate))}",
      )
    }
    :both(a, b) | :either(a, b) => {
      of = [ask(connection, a, rate), ask(connection, b, rate)]
      create_from(
        connection,
        of,
        if question is :both(_, _) { "all" } else { "any" },
        "\"of\":[{of[0]},{of[1]}]",
      )
    }
  }
}

fn seconds(recording: Recording, frames: Int) -> Text {
  decimal(recording.milliseconds(frames).round().to_int() else panic("the track is short"))
}

fn expected_result(
  animal: Str,
  question: Question,
  rate: Rate,
  recording: Recording,
  answers: [Bool?],
) -> Text {
  totals = model.totals(question, rate, recording, answers)
  first = totals.visits.first_at.map(frame => seconds(recording, frame)) else "null"
  "\{\"id\":2,\"result\":\{\"animal\":\"{animal}\",\"frames\":{answers.size},"
    + "\"inside\":{totals.inside},\"outside\":{totals.outside},\"unknown\":{totals.unknown},"
    + "\"seconds\":{seconds(recording, totals.inside)},\"distance\":{decimal(totals.distance)},"
    + "\"visits\":{totals.visits.count},"
    + "\"longest_visit\":{seconds(recording, totals.visits.longest)},\"first_visit_at\":{first}}}"
}

fn mark_of(answer: Bool?) -> Text {
  if answer is none { "?" } else if answer == true { "#" } else { "." }
}

// Runs `measure` and `spans` together, and releases their handle as soon as they have begun.
fn expect_replies_of_model(question: Question, recordings: [Recording], piece_size: Int) {
  rate = recordings[0].rate
  for at, recording in reverse recordings { store_in_pieces("lab", "m{at}", recording, piece_size) }
  handle = ask("a", question, rate)
  replies = send_all("a", [measure(2, handle), list_spans(3, handle), release(handle)])

  var results = replies_to(2, replies), pages = replies_to(3, replies)
  for at, recording in recordings {
    answers = question.answers(rate, recording)
    expect read_spans(edit pages, "m{at}") == answers.map(mark_of).join("")
    expect results.remove(0) == expected_result("m{at}", question, rate, recording, answers)
  }

  expect results == ["\{\"id\":2,\"done\":\{\"animals\":{recordings.size}}}"]
  expect pages == ["\{\"id\":3,\"done\":\{\"animals\":{recordings.size}}}"]
}

data ShortRecording { recording: Recording } where recording.positions.size <= 30
type Cohort = List<ShortRecording> where 1 <= it.size <= 3
type PieceSize = Int where 1 <= it <= 30

test "spans and measure agree with each other, and with the model" (
  question: Question,
  cohort: Cohort,
  piece_size: PieceSize,
) with scenarios {
  recordings = cohort.map(each => each.recording)
  with_server(() => expect_replies_of_model(question, recordings, piece_size))
}

test "they agree over several pages of spans, at every rate" with scenarios {
  lap: List<Spot?> = [
    Spot { x: 0, y: 0 },
    Spot { x: 1, y: 2 },
    none,
    Spot { x: -1, y: 1 },
    Spot { x: 3, y: 3 },
  ]
  recordings =
    Rate.all.map(rate => Recording { rate, positions: List.filled_by(3001, at => lap[at % 5]) })
  nest = Question.in_zone(:circle(Spot { x: 0, y: 1 }, 4))
  with_server(() => expect_replies_of_model(nest, recordings, piece_size: 700))
}

// ## Connections

test "an invalid request is refused, and the connection carries on" with scenarios {
  with_server(() => {
    invalid = [
      upload("m1", "[[0,1000001]]"),
      upload("m1", `[[0,"NaN"]]`),
      upload("m1", "[[0]]"),
      upload("", "[]"),
      upload("m1", `[],"color":"brown"`),
      upload("m1", "[]", fps: "0"),
      `{"id":1,"call":"dance"}`,
      `{"id":1}`,
    ]
    for line in invalid {
      expect send("a", line).starts_with(`{"id":1,"error":"invalid",`)
    }

    expect error_of(send("a", upload("m1", "[]"))) is none
  })
}

test "a line that isn't a request closes the connection" with scenarios {
  with_server(() => {
    line = each("hello", "", "[1]", `{"call":"upload"}`, `{"id":"one"}`)
    reply = write_bytes("a", "{line}\n{upload("m1", "[]")}\n", 1s)
    expect error_of(reply.bytes().utf8_lossy()) == "not_a_request"
    expect reply.is_closed()
  })
}

// Sends a line that closes the connection as `not_a_request`, and returns the message.
fn message_for(connection: Str, line: [u8]) -> Text {
  reply = write_bytes(connection, concat([line, "\n"]), 1s)
  expect error_of(reply.bytes().utf8_lossy()) == "not_a_request" and reply.is_closed()
  json.parse(reply.bytes()).at("message").text()
}

test "a NaN is pointed out as not being JSON" with scenarios {
  with_server(() => {
    line = `{"id":7,"call":"upload","group":"g","animal":"m","fps":1,"frames":[[0,0],[NaN,NaN]]}`
    expect message_for("a", line)
      == "the line isn't valid JSON after 74 bytes, where it has: NaN,NaN]]}"
  })
}

// A control character or a Latin-1 letter is wrong anywhere in a line.
test "wherever a line stops being JSON, the message says so, and where" with scenarios {
  with_server(() => {
    start = each("", " ".repeat(20_000)) + `{"call":"upload", "group":"g","frames":[[0,1]],"id":7}`
    at = start.size - each(1..=54)
    rest =
      each<List<u8>>([], concat([[0x01], start.bytes[at..]]), concat([[0xe9], start.bytes[at..]]))
    expect message_for("a", concat([start.bytes[..at], rest]))
      .starts_with("the line isn't valid JSON after {at} bytes, where it ")
  })
}

test "only a line that's JSON is asked for an id" with scenarios {
  with_server(() => {
    expect message_for("a", each(`{"call":"groups"}`, "[1]", `{"id":"one"}`, `{"id":1,"id":2}`))
      == "a line must be a JSON object with a whole number as its id"
  })
}

test "a request with a running measurement's id closes the connection" with scenarios {
  with_server(() => {
    _ = upload_large_group("lab")
    expect create("a", "still", `"speed":1`) == 1
    reply = write_bytes("a", "{measure(2, 1)}\n{measure(2, 1)}\n", 1s)
    expect reply.bytes().utf8_lossy().lines().last().map(line => error_of(line))
      == some("id_in_use")
    expect reply.is_closed()
  })
}

test "a client can leave in the middle of a stream" with scenarios {
  with_server(() => {
    animals = upload_large_group("lab")
    lines = [request(1, "still", `"speed":1`), measure(2, 1)]
    send_unread("a", lines)
    close("a")
    expect_whole_stream(replies_to(2, send_all("b", lines)), animals, inside: 1)
  })
}

test "handles outlast a long pause" with scenarios {
  with_server(() => {
    expect create("a", "still", `"speed":1`) == 1
    wait(12h, jumps: 10)
    expect create("a", "not", `"of":1`) == 2
  })
}

test "a line that's too long closes the connection" with scenarios {
  with_server(() => {
    expect error_of(send("a", " ".repeat((1 << 20) + 1))) == "line_too_long"
  })
}

// Pads a request with spaces before its last brace.
fn padded(line: Str, size: Int) -> Text {
  line[..line.size - 1] + " ".repeat(size - line.size) + "}"
}

test "a long line that there's no room for is refused under its id, and handles are kept"
    with scenarios {
  with_server(() => {
    expect create("a", "still", `"speed":1`) == 1
    runtime.simulate_memory_shortage(true)
    line = padded(`{"call":"groups","id":7}`, each((16 << 10) + 1, 32 << 10, 1 << 20))
    expect send_all("a", [line + each("", "\r"), release(1)]) == [
      `{"id":7,"error":"out_of_memory","message":"the server is short of memory"}`,
      `{"id":1,"done":{}}`,
    ]
  })
}

test "a line that there's no room for drops the upload in progress just if it's an upload"
    with scenarios {
  with_server(() => {
    (line, outcome) =
      each((piece("m1", 0, "[[9,0],[9,0]]"), "out_of_order"), (release(1), `"stored":true`))
    _ = send("a", piece("m1", 0, "[null,null]"))
    runtime.simulate_memory_shortage(true)
    expect error_of(send("a", padded(line, 100_000))) == "out_of_memory"
    runtime.simulate_memory_shortage(false)
    expect send("a", piece("m1", 2, "[null,null]")).contains(outcome)
  })
}

test "with room or without, a long line needs an id, and has the same limits" with scenarios {
  with_server(() => {
    runtime.simulate_memory_shortage(each(false, true))
    expect error_of(send("a", padded(`{"call":"groups"}`, 100_000))) == "not_a_request"
    expect error_of(send("b", padded(release(1), (1 << 20) + 1))) == "line_too_long"

    expect not write_bytes("c", " ".repeat(each(32 << 10, (32 << 10) + 1)), 50s).is_closed()
    expect write_bytes("c", "", 20s).is_closed()
  })
}

test "results are sent while a long line is still arriving" with scenarios {
  with_server(() => {
    animals = upload_large_group("lab")
    lines = "{request(1, "still", `"speed":1`)}\n{measure(2, 1)}\n" + " ".repeat(40_000)
    replies = write_bytes("a", lines, 1s).bytes().utf8_lossy().lines().map(line => Text(line))
    expect_whole_stream(replies_to(2, replies), animals, inside: 1)
    expect send("a", release(1)) == `{"id":1,"done":{}}`
  })
}

test "a shutdown doesn't wait for an idle client" with scenarios {
  with_server(() => {
    _ = send("a", upload("m1", "[]"))
    since = checkpoint()
    send_sigterm()
    expect since.exit_codes() == [0]
    expect checkpoint().at - since.at < 1000
    expect send_all("a", []).map(reply => error_of(reply)) == ["shutting_down"]
  })
}

test "a shutdown lets a measurement finish" with scenarios {
  with_server(() => {
    animals = upload_large_group("lab")
    send_unread("a", [request(1, "still", `"speed":1`), measure(2, 1)])
    (replies, _) = tasks.all(() => send_all("a", []), send_sigterm)
    expect_whole_stream(replies_to(2, replies), animals, inside: 1)
  })
}
