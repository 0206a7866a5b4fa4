// What a measurement sends, and how it runs beside other requests.
import runtime
import tasks
import server/scenarios
import /src/main { with_server }
import ./client {
  cancel, create, create_probe, error_of, expect_whole_stream, list_spans, measure, release, remove,
  replies_to, request, send, send_all, send_unread, upload, upload_large_group,
}

// ## Totals

test "still while near the wall, for a group" with scenarios {
  with_server(() => {
    _ = send("a", upload("m2", "[[200,200],[200,200]]"))
    _ = send("a", upload("m1", "[[200,200],[10,200],[10,203],null,[10,203],[14,206],[90,206]]"))
    arena = create("a", "rectangle", `"from":[0,0],"to":[400,400]`)
    wall = create("a", "near_wall", "\"of\":{arena},\"within\":50")
    still = create("a", "still", `"speed":20`)
    both = create("a", "all", "\"of\":[{still},{wall}]")
    expect send_all("a", [measure(7, both)]) == [
      `{"id":7,"result":{"animal":"m1","frames":7,"inside":2,"outside":3,"unknown":2,`
        + `"seconds":2.000,"distance":8.000,"visits":1,"longest_visit":1.000,"first_visit_at":2.000}}`,
      `{"id":7,"result":{"animal":"m2","frames":2,"inside":0,"outside":2,"unknown":0,`
        + `"seconds":0.000,"distance":0.000,"visits":0,"longest_visit":0.000,"first_visit_at":null}}`,
      `{"id":7,"done":{"animals":2}}`,
    ]
  })
}

test "a measurement can name one animal" with scenarios {
  with_server(() => {
    _ = send_all("a", [upload("m1", "[]"), upload("m2", "[[0,0],[0,0]]")])
    expect create("a", "still", `"speed":1`) == 1
    expect_whole_stream(send_all("a", [measure(2, 1, "m2")]), ["m2"], inside: 1)
    expect error_of(send("a", measure(2, 1, "m3"))) == "no_such_animal"
    expect error_of(send("a", measure(2, 2))) == "no_such_handle"
  })
}

// ## Spans

test "spans cover each track" with scenarios {
  with_server(() => {
    _ = send_all("a", [upload("m1", "[[0,0],[3,4],null,[9,9]]"), upload("m2", "[]")])
    expect create("a", "circle", `"center":[0,0],"radius":5`) == 1
    expect send_all("a", [list_spans(2, 1)]) == [
      `{"id":2,"result":{"animal":"m1","spans":[{"start":0,"end":2,"verdict":"inside"},`
        + `{"start":2,"end":3,"verdict":"unknown"},{"start":3,"end":4,"verdict":"outside"}],`
        + `"more":false}}`,
      `{"id":2,"result":{"animal":"m2","spans":[],"more":false}}`,
      `{"id":2,"done":{"animals":2}}`,
    ]
  })
}

test "spans can name one animal" with scenarios {
  with_server(() => {
    _ = send_all("a", [upload("m1", "[[0,0]]"), upload("m2", "[[0,0],null,[5,0]]")])
    expect create_probe("a") == 1
    expect send_all("a", [list_spans(2, 1, "m2")]) == [
      `{"id":2,"result":{"animal":"m2","spans":[{"start":0,"end":1,"verdict":"inside"},`
        + `{"start":1,"end":2,"verdict":"unknown"},{"start":2,"end":3,"verdict":"outside"}],`
        + `"more":false}}`,
      `{"id":2,"done":{"animals":1}}`,
    ]
    expect error_of(send("a", list_spans(2, 1, "m3"))) == "no_such_animal"
  })
}

test "many spans come in pages" with scenarios {
  with_server(() => {
    _ = send("a", upload("m1", "[{List.filled(1000, "[0,0],null").join(",")}]"))
    expect create("a", "window", `"from":0,"to":5000`) == 1
    [first, second, last] =
      send_all("a", [list_spans(2, 1)]) else panic("expected two pages and the end")
    expect first.ends_with(`{"start":999,"end":1000,"verdict":"unknown"}],"more":true}}`)
    expect second.contains(`"spans":[{"start":1000,"end":1001,"verdict":"inside"}`)
    expect second.ends_with(`{"start":1999,"end":2000,"verdict":"unknown"}],"more":false}}`)
    expect last == `{"id":2,"done":{"animals":1}}`
  })
}

// ## Running together

test "measurements run together, undisturbed by releases and by other tools" with scenarios {
  with_server(() => {
    animals: List<Text> = ["m1", "m2", "m3"]
    _ = send_all("lab", animals.map(name => upload(name, "[[0,0],[0,0],[0,0]]")))
    lines = [
      request(1, "still", `"speed":1`),
      request(1, "not", `"of":1`),
      measure(2, 1),
      release(1),
      measure(3, 2),
      release(2),
    ]
    for replies in simulate(only: [], () => tasks.map_index(3, i => send_all("tool-{i}", lines))) {
      expect_whole_stream(replies_to(2, replies), animals, inside: 2)
      expect_whole_stream(replies_to(3, replies), animals, inside: 0)
    }
  })
}

test "a stream to a slow reader holds up nobody, and keeps the tracks it began with"
    with scenarios {
  with_server(() => {
    animals = upload_large_group("lab")
    send_unread("a", [request(1, "still", `"speed":1`), measure(2, 1), release(1)])
    expect error_of(send("lab", remove(animals[899]))) is none
    expect error_of(send("lab", upload("newcomer", "[]"))) is none
    expect_whole_stream(replies_to(2, send_all("a", [])), animals, inside: 1)
  })
}

test "a stream that's under way outlasts its handle, and the replacement of its tracks"
    with scenarios {
  with_server(() => {
    animals = upload_large_group("lab")

    // One stream alone would fit in the buffers, and end before the release is read.
    ids = [2, 3, 4]
    send_unread("a", [request(1, "still", `"speed":1`)] + ids.map(id => measure(id, 1)))
    expect error_of(send("lab", remove(animals[899]))) is none
    expect error_of(send("lab", upload(animals[899], "[[0,0],[9,9]]"))) is none

    replies = send_all("a", [release(1), request(1, "moving", `"speed":1`)])
    released_at = replies.find(`{"id":1,"done":{}}`) else panic("the release wasn't answered")
    for id in ids {
      expect replies_to(id, replies[..released_at]).size > 0
      expect replies_to(id, replies[released_at..]).size > 1
      expect_whole_stream(replies_to(id, replies), animals, inside: 1)
    }
  })
}

test "a connection may have 256 measurements in progress" with scenarios {
  with_server(() => {
    _ = upload_large_group("lab")
    expect create("a", "still", `"speed":1`) == 1
    ids = List.filled_by(257, at => at + 2)
    replies = send_all("a", ids.map(id => measure(id, 1)) + ids.map(id => cancel(id)))
    expect replies.count(reply => error_of(reply) == "canceled") == 256
    expect replies_to(258, replies).map(reply => error_of(reply)) == ["too_many_measurements"]
  })
}

// ## Ending early

test "a canceled measurement ends early, leaves the others alone and frees its id" with scenarios {
  with_server(() => {
    animals = upload_large_group("lab")
    send_unread("a", [request(1, "still", `"speed":1`), measure(2, 1), measure(3, 1)])
    replies = send_all("a", [cancel(2)])
    canceled = replies_to(2, replies)
    expect canceled.size < animals.size
    expect canceled.find_where(reply => error_of(reply) == "canceled") == canceled.size - 1
    expect_whole_stream(replies_to(3, replies), animals, inside: 1)

    expect error_of(send("a", cancel(2))) == "no_such_measurement"
    expect_whole_stream(send_all("a", [measure(2, 1)]), animals, inside: 1)
  })
}

test "spans can be canceled between two pages of a track" with scenarios {
  with_server(() => {
    _ = send("a", upload("m1", "[{List.filled(10_000, "[0,0],null").join(",")}]"))
    send_unread("a", [request(1, "window", `"from":0,"to":20000`), list_spans(2, 1)])
    replies = replies_to(2, send_all("a", [cancel(2)]))
    expect 1 < replies.size < 20
    expect replies[..replies.size - 1].all(page => page.ends_with(`"more":true}}`))
    expect error_of(replies[replies.size - 1]) == "canceled"
  })
}

test "a measurement that races with its cancel ends just once" with scenarios {
  with_server(() => {
    _ = send_all("a", [upload("m1", "[]"), upload("m2", "[]"), request(1, "still", `"speed":1`)])
    replies = replies_to(2, simulate(only: [], () => send_all("a", [measure(2, 1), cancel(2)])))
    if error_of(replies[replies.size - 1]) == "canceled" {
      expect replies.count(reply => reply.contains(`"result"`)) == replies.size - 1
    } else {
      expect_whole_stream(replies, ["m1", "m2"], inside: 0)
    }
  })
}

test "a measurement that has no room is stopped, and its connection carries on" with scenarios {
  with_server(() => {
    _ = send_all("a", [upload("m1", "[[0,0],[0,0]]"), request(1, "still", `"speed":1`)])
    runtime.simulate_memory_shortage(true)
    expect error_of(send("a", each(measure(2, 1), list_spans(2, 1)))) == "stopped"

    runtime.simulate_memory_shortage(false)
    expect_whole_stream(send_all("a", [measure(2, 1)]), ["m1"], inside: 1)
  })
}
