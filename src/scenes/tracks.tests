// Uploading, listing and removing tracks.
import runtime
import tasks
import server/scenarios
import /src/main { with_server }
import ./client {
  along_x, create, create_probe, draw, error_of, expect_totals, list_tracks, measure, piece, remove,
  request, send, send_all, store, upload,
}

// ## Whole tracks

test "a track is uploaded once" with scenarios {
  with_server(() => {
    expect send("a", upload("m1", "[[0,0],null,[1.5,-2]]"))
      == `{"id":1,"done":{"frames":3,"stored":true}}`
    expect error_of(send("b", upload("m1", "[]"))) == "track_exists"
  })
}

test "a name may have 100 bytes, however few letters that is" with scenarios {
  with_server(() => {
    name = "é".repeat(50)
    expect send("a", upload(name, "[]")).contains(`"stored":true`)
    expect error_of(send("a", upload(name + "a", "[]"))) == "invalid"
  })
}

test "a rate is rounded to three decimal places, and is at least 0.001" with scenarios {
  with_server(() => {
    store("a", upload("m1", along_x("0 ".repeat(60)), fps: "0.016667"))
    expect send("a", list_tracks(2))
      == `{"id":2,"done":{"tracks":[{"animal":"m1","fps":0.017,"frames":60}]}}`
    expect_totals("a", create_probe("a"), `"seconds":3529.412,`)
    expect error_of(send("a", upload("m2", "[]", fps: "0.0009"))) == "invalid"
  })
}

test "of tools that upload the same animal at once, just one succeeds" with scenarios {
  with_server(() => {
    replies =
      simulate(only: [], () => tasks.map_index(3, i => send("tool-{i}", upload("m1", "[]"))))
    expect replies.count(reply => error_of(reply) is none) == 1
    expect replies.count(reply => error_of(reply) == "track_exists") == 2
  })
}

test "every connection sees the tracks, in order of name, until they're removed" with scenarios {
  with_server(() => {
    list_groups = `{"id":2,"call":"groups"}`
    _ = send_all("a", [upload("m2", "[null]"), upload("m1", "[]")])
    expect send("b", list_groups) == `{"id":2,"done":{"groups":["control"]}}`
    expect send("b", list_tracks(3))
      == `{"id":3,"done":{"tracks":[`
        + `{"animal":"m1","fps":1.000,"frames":0},{"animal":"m2","fps":1.000,"frames":1}]}}`

    expect send("b", remove("m1")) == `{"id":1,"done":{}}`
    expect error_of(send("b", remove("m1"))) == "no_such_animal"
    expect error_of(send("b", remove("m2"))) is none
    expect error_of(send("a", list_tracks(3))) == "no_such_group"
    expect error_of(send("b", remove("m2"))) == "no_such_group"
    expect send("a", list_groups) == `{"id":2,"done":{"groups":[]}}`
  })
}

// ## Tracks in pieces

test "a track is stored when its last piece arrives, and not before" with scenarios {
  with_server(() => {
    expect send("a", piece("m1", 0, "[[0,0],null]"))
      == `{"id":1,"done":{"frames":2,"stored":false}}`
    expect error_of(send("a", list_tracks(2))) == "no_such_group"
    expect send("a", piece("m1", 2, "[[1,1],null]")) == `{"id":1,"done":{"frames":4,"stored":true}}`
    expect send("b", list_tracks(2)).contains(`{"animal":"m1","fps":1.000,"frames":4}`)
  })
}

test "a piece that doesn't fit is refused, and the upload can go on" with scenarios {
  with_server(() => {
    _ = send("a", piece("m1", 0, "[null,null]"))
    expect error_of(send("a", piece("m1", 1, "[null]"))) == "out_of_order"
    expect error_of(send("a", piece("m1", 3, "[null]"))) == "out_of_order"
    expect error_of(send("a", piece("m2", 2, "[null]"))) == "out_of_order"
    expect error_of(send("b", piece("m1", 2, "[null]"))) == "out_of_order"
    expect error_of(send("a", piece("m1", 2, "[null,null,null]"))) == "too_many_frames"
    expect send("a", piece("m1", 2, "[null,null]")).contains(`"stored":true`)
  })
}

test "starting another track abandons an unfinished one" with scenarios {
  with_server(() => {
    _ = send_all("a", [piece("m1", 0, "[null,null]"), piece("m2", 0, "[null,null]")])
    expect error_of(send("a", piece("m1", 2, "[null,null]"))) == "out_of_order"
  })
}

test "a first piece with too many frames still abandons the unfinished track" with scenarios {
  with_server(() => {
    expect error_of(send("a", piece("m1", 0, "[null,null]"))) is none
    expect error_of(send("a", piece("m1", 0, "[null,null,null,null,null]"))) == "too_many_frames"
    expect error_of(send("a", piece("m1", 2, "[null,null]"))) == "out_of_order"
  })
}

test "a name that's taken is refused at the last piece, and that upload is dropped" with scenarios {
  with_server(() => {
    _ = send_all("a", [upload("m1", "[[0,0]]"), upload("m2", "[[0,0],null,[5,0]]")])
    expect send("a", piece("m1", 0, "[null,null]")) == `{"id":1,"done":{"frames":2,"stored":false}}`
    expect error_of(send("a", piece("m1", 2, "[null,null]"))) == "track_exists"
    expect send("a", list_tracks(2)).contains(`{"animal":"m1","fps":1.000,"frames":1}`)

    expect error_of(send("a", remove("m1"))) is none
    expect error_of(send("a", piece("m1", 2, "[null,null]"))) == "out_of_order"
  })
}

// Uploads a track of four frames in two pieces, in which the mouse goes `tool + 1` mm twice.
fn upload_halves(tool: Int) -> Text {
  step = tool + 1
  _ = send("tool-{tool}", piece("m1", 0, "[[0,0],[{step},0]]"))
  send("tool-{tool}", piece("m1", 2, "[[0,0],null]"))
}

test "while tools race to upload in pieces, only one whole track is ever measured" with scenarios {
  with_server(() => {
    expect create("a", "window", `"from":0,"to":9`) == 1
    (uploads, measurements) = simulate(
      only: [],
      () => tasks.all(
        () => tasks.map_index(3, upload_halves),
        () => List.filled_by(4, _ => send_all("a", [measure(2, 1)])[0]),
      ),
    )

    expect uploads.count(reply => error_of(reply) == "track_exists") == 2
    winner =
      uploads.find_where(reply => reply.contains(`"stored":true`)) else panic("none was stored")
    whole = `"frames":4,"inside":3,"outside":0,"unknown":1,"seconds":3.000,`
      + "\"distance\":{2 * (winner + 1)}.000,"
    expect error_of(measurements[0]) == "no_such_group"
    expect measurements[3].contains(whole)
    for reply in measurements {
      expect error_of(reply) == "no_such_group" or reply.contains(whole)
    }
  })
}

// ## Refusals that drop an upload

test "an invalid first piece drops the upload, so two recordings aren't joined" with scenarios {
  with_server(() => {
    expect error_of(send("a", piece("m1", 0, "[[1,0],[1,0]]"))) is none
    expect error_of(send("a", piece("m1", 0, "[[9,0],[null,null]]"))) == "invalid"
    expect error_of(send("a", piece("m1", 2, "[[9,0],[9,0]]"))) == "out_of_order"
    expect error_of(send("a", list_tracks(2))) == "no_such_group"

    expect error_of(send("a", piece("m1", 0, "[[9,0],null]"))) is none
    expect send("a", piece("m1", 2, "[[9,0],[9,0]]")).contains(`"stored":true`)
    expect draw("a", create("a", "circle", `"center":[9,0],"radius":1`)) == "#?##"
  })
}

test "an invalid later piece drops the upload, but another invalid call doesn't" with scenarios {
  with_server(() => {
    expect error_of(send("a", piece("m2", 0, "[[1,0],[1,0]]"))) is none
    expect error_of(send("a", piece("m2", 2, "[[9,0],[null,null]]"))) == "invalid"
    expect error_of(send("a", piece("m2", 2, "[[9,0],[9,0]]"))) == "out_of_order"

    expect error_of(send("a", piece("m2", 0, "[[1,0],[1,0]]"))) is none
    expect error_of(send("a", request(1, "circle", `"center":[0,0],"radius":-1`))) == "invalid"
    expect send("a", piece("m2", 2, "[[9,0],[9,0]]")).contains(`"stored":true`)
  })
}

table BadUpload | line: Str {
  bad_frame     | `{"id":1,"call":"upload","group":"g","animal":"m","fps":1,"frames":[[0]]}`
  bad_start     | `{"id":1,"call":"upload","group":"g","animal":"m","fps":1,"frames":[],"start":-1}`
  later_piece   | `{"id":1,"call":"upload","group":"g","animal":"m","fps":0,"frames":[],"start":1}`
  no_fields     | `{"id":1,"call":"upload"}`
  call_last     | `{"color":{"call":"circle"},"name":"\\\",[","id":1, "call" : "upload" }`
  call_twice    | `{"id":1,"call":"upload","call":"upload"}`
  escaped_call  | `{"id":1,"c\u0061ll":"\u0075pload"}`
  id_with_point | `{"id":1.0,"call":"upload","group":"g","animal":"m","fps":1,"frames":[]}`
}

table BadCall    | line: Str {
  bad_field      | `{"id":1,"call":"circle","center":[0,0],"radius":-1}`
  no_call        | `{"id":1}`
  unknown_call   | `{"id":1,"call":"uploads"}`
  call_not_text  | `{"id":1,"call":["upload"]}`
  nested_upload  | `{"id":1,"call":"groups","of":{"id":2,"call":"upload","x":0}}`
  upload_as_name | `{"id":1,"call":"tracks","group":"upload","x":",\"call\":\"upload\","}`
}

type UploadStep = next_piece | bad_upload(BadUpload) | bad_call(BadCall)

// The tool sends a track a frame at a time, over and over, and takes no notice of the replies.
test "a track is stored just if no upload was invalid between its first piece and its last" (
  steps: List<UploadStep>,
) with scenarios {
  with_server(() => {
    var sent = 0, is_broken = false
    for step in steps {
      match step {
        :bad_call(call) => expect error_of(send("a", call.line)) == "invalid"
        :bad_upload(bad) => {
          expect error_of(send("a", bad.line)) == "invalid"
          is_broken = true
        }
        :next_piece => {
          (animal, start) = ("m{sent / 4}", sent % 4)
          if start == 0 { is_broken = false }
          reply = send("a", piece(animal, start, "[null]"))
          expect error_of(reply) == if is_broken { "out_of_order" } else { none }
          expect reply.contains(`"stored":true`) == (start == 3 and not is_broken)
          sent += 1
        }
      }
    }
  })
}

test "an upload that runs out of memory is dropped, and its connection carries on" with scenarios {
  with_server(() => {
    _ = send("a", piece("m1", 0, "[null,null]"))
    runtime.simulate_memory_shortage(true)
    expect error_of(send("a", piece("m1", 2, "[null,null]"))) == "out_of_memory"
    expect error_of(send("a", request(1, "still", `"speed":1`))) == "out_of_memory"

    runtime.simulate_memory_shortage(false)
    expect error_of(send("a", piece("m1", 2, "[null,null]"))) == "out_of_order"
    expect send("a", upload("m1", "[null]")).contains(`"stored":true`)
  })
}
