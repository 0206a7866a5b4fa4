// Making and releasing handles.
import server/scenarios
import /src/main { with_server }
import ./client { create, create_probe, draw, error_of, release, request, send, upload }

test "a handle belongs to its connection, until it's released" with scenarios {
  with_server(() => {
    expect create("a", "still", `"speed":1`) == 1
    expect error_of(send("b", request(1, "not", `"of":1`))) == "no_such_handle"
    expect error_of(send("b", release(1))) == "no_such_handle"
    expect create("a", "not", `"of":1`) == 2

    expect send("a", release(1)) == `{"id":1,"done":{}}`
    expect error_of(send("a", release(1))) == "no_such_handle"
    expect error_of(send("a", request(1, "all", `"of":[2,1]`))) == "no_such_handle"
    expect create("a", "all", `"of":[2,2]`) == 3
  })
}

test "each call makes the condition that it names" with scenarios {
  with_server(() => {
    _ = send("a", upload("m1", "[[0,0],[0,0],[2,0],[4,0],[4,0],null,[4,0],[4,0],[6,0]]"))
    expect draw("a", create("a", "circle", `"center":[3,0],"radius":1`)) == "..###?##."
    expect draw("a", create("a", "moving", `"speed":2`)) == "?.##.??.#"
    expect draw("a", create("a", "still", `"speed":2`)) == "?#..#??#."
    expect draw("a", create("a", "rectangle", `"from":[6,5],"to":[1,-5]`)) == "..###?###"
    expect draw("a", create("a", "polygon", `"corners":[[-1,1],[-1,-1],[3,0]]`)) == "###..?..."
    expect draw("a", create("a", "window", `"from":0.5,"to":3`)) == ".##..?..."
    expect draw("a", create("a", "near_wall", `"of":4,"within":1.5`)) == "###..?..#"
    expect draw("a", create("a", "bouts", `"of":2,"at_least":2`)) == "?.##.??.."
    expect draw("a", create("a", "not", `"of":1`)) == "##...?..#"
    expect draw("a", create("a", "all", `"of":[1,2,6]`)) == "..#..?..."
    expect draw("a", create("a", "any", `"of":[2,6]`)) == "?###.??.#"
  })
}

// ## Refusals

test "a condition that makes no sense is refused" with scenarios {
  with_server(() => {
    expect create("a", "window", `"from":0,"to":60`) == 1
    corners = List.filled(1001, "[0,0]").join(",")
    cases = [
      (request(1, "near_wall", `"of":1,"within":5`), "not_a_zone"),
      (request(1, "window", `"from":2,"to":1`), "backward_window"),
      (request(1, "polygon", "\"corners\":[{corners}]"), "too_complex"),
      (request(1, "polygon", `"corners":[[0,0],[1,1]]`), "invalid"),
      (request(1, "circle", `"center":[0,0],"radius":-1`), "invalid"),
      (request(1, "any", `"of":[]`), "invalid"),
    ]
    for (line, error) in cases { expect error_of(send("a", line)) == error }
  })
}

const invalid_times: List<Text> = ["-1", "-0.0001", "10000001", `"1"`, "null", "true", "[1]"]

test "an `over` that's not a time, or not on a speed, makes no handle" with scenarios {
  with_server(() => {
    expect create("a", "still", `"speed":1`) == 1
    for time in invalid_times {
      for call in ["still", "moving"] {
        expect error_of(send("a", request(1, call, `"speed":1,"over":` + time))) == "invalid"
      }
    }

    expect error_of(send("a", request(1, "bouts", `"of":1,"at_least":1,"over":1`))) == "invalid"
    expect create("a", "not", `"of":1`) == 2
  })
}

test "a `max_break` that's not a time, or not on bouts, makes no handle" with scenarios {
  with_server(() => {
    expect create("a", "still", `"speed":1`) == 1
    for time in invalid_times {
      line = request(1, "bouts", `"of":1,"at_least":1,"max_break":` + time)
      expect error_of(send("a", line)) == "invalid"
    }

    expect error_of(send("a", request(1, "still", `"speed":1,"max_break":1`))) == "invalid"
    expect create("a", "bouts", `"of":1,"at_least":1,"max_break":10000000`) == 2
  })
}

test "an `after` needs a handle and a time, and has no wall" with scenarios {
  with_server(() => {
    expect create_probe("a") == 1
    for time in invalid_times {
      expect error_of(send("a", request(1, "after", `"of":1,"lasting":` + time))) == "invalid"
    }

    expect error_of(send("a", request(1, "after", `"of":1`))) == "invalid"
    expect error_of(send("a", request(1, "after", `"lasting":1`))) == "invalid"
    expect error_of(send("a", request(1, "after", `"of":9,"lasting":1`))) == "no_such_handle"
    expect create("a", "after", `"of":1,"lasting":1`) == 2
    expect error_of(send("a", request(1, "near_wall", `"of":2,"within":1`))) == "not_a_zone"
    expect create("a", "not", `"of":2`) == 3
  })
}
