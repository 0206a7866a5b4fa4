// A scene runs the real main on a simulated network and clock. These are about how a connection
// lasts and ends, and scenes/ has a file for each other subject.
import tasks
import server/scenarios { checkpoint, close, send_sigterm, wait, write_bytes }
import ./scenes/client {
  create, error_of, expect_whole_stream, measure, replies_to, request, send, send_all, send_unread,
  upload, upload_large_group,
}

pub fn with_server(scenario: fn()) {
  scenarios.run(main, settings: ["--listen", "127.0.0.1:8090"], scenario)
}

test "a request with a running measurement's id closes the connection" with scenarios {
  with_server(() => {
    _ = upload_large_group("lab")
    expect create("a", "still", `"speed":1`) == 1
    reply = write_bytes("a", "{measure(2, 1)}\n{measure(2, 1)}\n", 1s)
    expect reply.bytes().utf8_lossy().lines().last().map(line => error_of(line))
      == some("id_in_use")
    expect reply.is_closed()
  })
}

test "a client can leave in the middle of a stream" with scenarios {
  with_server(() => {
    animals = upload_large_group("lab")
    lines = [request(1, "still", `"speed":1`), measure(2, 1)]
    send_unread("a", lines)
    close("a")
    expect_whole_stream(replies_to(2, send_all("b", lines)), animals, inside: 1)
  })
}

test "handles outlast a long pause" with scenarios {
  with_server(() => {
    expect create("a", "still", `"speed":1`) == 1
    wait(12h, jumps: 10)
    expect create("a", "not", `"of":1`) == 2
  })
}

test "a shutdown doesn't wait for an idle client" with scenarios {
  with_server(() => {
    _ = send("a", upload("m1", "[]"))
    since = checkpoint()
    send_sigterm()
    expect since.exit_codes() == [0]
    expect checkpoint().at - since.at < 1000
    expect send_all("a", []).map(reply => error_of(reply)) == ["shutting_down"]
  })
}

test "a shutdown lets a measurement finish" with scenarios {
  with_server(() => {
    animals = upload_large_group("lab")
    send_unread("a", [request(1, "still", `"speed":1`), measure(2, 1)])
    (replies, _) = tasks.all(() => send_all("a", []), send_sigterm)
    expect_whole_stream(replies_to(2, replies), animals, inside: 1)
  })
}
