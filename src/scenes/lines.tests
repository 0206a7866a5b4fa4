// Lines that are invalid, malformed or long.
import json
import runtime
import server/scenarios { write_bytes }
import /src/main { with_server }
import ./client {
  create, error_of, expect_whole_stream, measure, piece, release, replies_to, request, send,
  send_all, upload, upload_large_group,
}

// ## Invalid requests

test "an invalid request is refused, and the connection carries on" with scenarios {
  with_server(() => {
    invalid = [
      upload("m1", "[[0,1000001]]"),
      upload("m1", `[[0,"NaN"]]`),
      upload("m1", "[[0]]"),
      upload("", "[]"),
      upload("m1", `[],"color":"brown"`),
      upload("m1", "[]", fps: "0"),
      `{"id":1,"call":"dance"}`,
      `{"id":1}`,
    ]
    for line in invalid {
      expect send("a", line).starts_with(`{"id":1,"error":"invalid",`)
    }

    expect error_of(send("a", upload("m1", "[]"))) is none
  })
}

// ## Lines that aren't requests

test "a line that isn't a request closes the connection" with scenarios {
  with_server(() => {
    line = each("hello", "", "[1]", `{"call":"upload"}`, `{"id":"one"}`)
    reply = write_bytes("a", "{line}\n{upload("m1", "[]")}\n", 1s)
    expect error_of(reply.bytes().utf8_lossy()) == "not_a_request"
    expect reply.is_closed()
  })
}

// Sends a line that closes the connection as `not_a_request`, and returns the message.
fn message_for(connection: Str, line: [u8]) -> Text {
  reply = write_bytes(connection, concat([line, "\n"]), 1s)
  expect error_of(reply.bytes().utf8_lossy()) == "not_a_request" and reply.is_closed()
  json.parse(reply.bytes()).at("message").text()
}

test "a NaN is pointed out as not being JSON" with scenarios {
  with_server(() => {
    line = `{"id":7,"call":"upload","group":"g","animal":"m","fps":1,"frames":[[0,0],[NaN,NaN]]}`
    expect message_for("a", line)
      == "the line isn't valid JSON after 74 bytes, where it has: NaN,NaN]]}"
  })
}

// A control character or a Latin-1 letter is wrong anywhere in a line.
test "wherever a line stops being JSON, the message says so, and where" with scenarios {
  with_server(() => {
    start = each("", " ".repeat(20_000)) + `{"call":"upload", "group":"g","frames":[[0,1]],"id":7}`
    at = start.size - each(1..=54)
    rest =
      each<List<u8>>([], concat([[0x01], start.bytes[at..]]), concat([[0xe9], start.bytes[at..]]))
    expect message_for("a", concat([start.bytes[..at], rest]))
      .starts_with("the line isn't valid JSON after {at} bytes, where it ")
  })
}

test "only a line that's JSON is asked for an id" with scenarios {
  with_server(() => {
    expect message_for("a", each(`{"call":"groups"}`, "[1]", `{"id":"one"}`, `{"id":1,"id":2}`))
      == "a line must be a JSON object with a whole number as its id"
  })
}

// ## Long lines

// Pads a request with spaces before its last brace.
fn padded(line: Str, size: Int) -> Text {
  line[..line.size - 1] + " ".repeat(size - line.size) + "}"
}

test "a line that's too long closes the connection" with scenarios {
  with_server(() => {
    expect error_of(send("a", " ".repeat((1 << 20) + 1))) == "line_too_long"
  })
}

test "a long line that there's no room for is refused under its id, and handles are kept"
    with scenarios {
  with_server(() => {
    expect create("a", "still", `"speed":1`) == 1
    runtime.simulate_memory_shortage(true)
    line = padded(`{"call":"groups","id":7}`, each((16 << 10) + 1, 32 << 10, 1 << 20))
    expect send_all("a", [line + each("", "\r"), release(1)]) == [
      `{"id":7,"error":"out_of_memory","message":"the server is short of memory"}`,
      `{"id":1,"done":{}}`,
    ]
  })
}

test "a line that there's no room for drops the upload in progress just if it's an upload"
    with scenarios {
  with_server(() => {
    (line, outcome) =
      each((piece("m1", 0, "[[9,0],[9,0]]"), "out_of_order"), (release(1), `"stored":true`))
    _ = send("a", piece("m1", 0, "[null,null]"))
    runtime.simulate_memory_shortage(true)
    expect error_of(send("a", padded(line, 100_000))) == "out_of_memory"
    runtime.simulate_memory_shortage(false)
    expect send("a", piece("m1", 2, "[null,null]")).contains(outcome)
  })
}

test "with room or without, a long line needs an id, and has the same limits" with scenarios {
  with_server(() => {
    runtime.simulate_memory_shortage(each(false, true))
    expect error_of(send("a", padded(`{"call":"groups"}`, 100_000))) == "not_a_request"
    expect error_of(send("b", padded(release(1), (1 << 20) + 1))) == "line_too_long"

    expect not write_bytes("c", " ".repeat(each(32 << 10, (32 << 10) + 1)), 50s).is_closed()
    expect write_bytes("c", "", 20s).is_closed()
  })
}

test "results are sent while a long line is still arriving" with scenarios {
  with_server(() => {
    animals = upload_large_group("lab")
    lines = "{request(1, "still", `"speed":1`)}\n{measure(2, 1)}\n" + " ".repeat(40_000)
    replies = write_bytes("a", lines, 1s).bytes().utf8_lossy().lines().map(line => Text(line))
    expect_whole_stream(replies_to(2, replies), animals, inside: 1)
    expect send("a", release(1)) == `{"id":1,"done":{}}`
  })
}
