// The verdicts and totals of the conditions that look beyond one frame.
import server/scenarios
import /src/main { with_server }
import ./client {
  along_x, create, create_probe, draw, expect_totals, measure, send, send_all, store, upload,
}

// ## Speeds

test "times and speeds follow each track's frame rate" with scenarios {
  with_server(() => {
    store("a", upload("m1", along_x("0 1 1.5 2"), fps: "29.97"))
    [result, _] = send_all("a", [measure(2, create("a", "still", `"speed":20`))])
      else panic("expected a result and the end")
    expect result.contains(`"seconds":0.067,"distance":1.000,`)
    expect result.contains(`"longest_visit":0.067,"first_visit_at":0.067}`)
  })
}

test "a lost frame doesn't join two rests into a longer one" with scenarios {
  with_server(() => {
    _ = send("a", upload("seen", "[[0,0],[0,0],[0,0],[150,0],[300,0],[300,0],[300,0]]"))
    _ = send("a", upload("unseen", "[[0,0],[0,0],[0,0],null,[300,0],[300,0],[300,0]]"))
    [seen, unseen, _] = send_all("a", [measure(2, create("a", "still", `"speed":1`))])
      else panic("expected two results and the end")
    expect seen.contains(`"longest_visit":2.000,`)
    expect unseen.contains(`"longest_visit":2.000,`)
  })
}

test "a speed over an interval sees through jitter" with scenarios {
  with_server(() => {
    store("a", upload("m1", along_x("0 1 0 1 0 1")))
    expect draw("a", create("a", "still", `"speed":1`)) == "?....."
    expect draw("a", create("a", "still", `"speed":1,"over":2`)) == "?####?"
    expect_totals(
      "a",
      2,
      `"seconds":4.000,"distance":4.000,"visits":1,"longest_visit":4.000,"first_visit_at":1.000`,
    )
  })
}

test "an interval is the nearest number of steps, and at least one" with scenarios {
  with_server(() => {
    store("a", upload("m1", along_x("0 0 0 0 3 6 9"), fps: "2"))
    expect draw("a", create("a", "still", `"speed":2,"over":1.25`)) == "??#...?"
    expect draw("a", create("a", "still", `"speed":2,"over":1.249`)) == "?##...?"
    expect draw("a", create("a", "still", `"speed":2,"over":1.2496`)) == "??#...?"
    expect draw("a", create("a", "still", `"speed":2,"over":0`)) == "?###..."
    expect draw("a", create("a", "moving", `"speed":2,"over":1.25`)) == "??.###?"
    expect_totals("a", 5, `"seconds":1.500,"distance":6.000,`)
  })
}

test "only a frame and the ends of its interval have to be tracked" with scenarios {
  with_server(() => {
    store("a", upload("m1", along_x("0 0 0 0 - 0 0 0 0 0")))
    expect draw("a", create("a", "still", `"speed":1,"over":4`)) == "???#?#?#??"
    expect_totals("a", 1, `"seconds":3.000,"distance":0.000,"visits":1,"longest_visit":1.000,`)
    expect draw("a", create("a", "still", `"speed":1,"over":10000000`)) == "??????????"
  })
}

// ## Bouts

test "a bout survives a break that lasts at most `max_break`" with scenarios {
  with_server(() => {
    store("a", upload("m1", along_x("0 0 0 5 5 5 10 15 15")))
    expect draw("a", create("a", "still", `"speed":1`)) == "?##.##..#"
    expect draw("a", create("a", "bouts", `"of":1,"at_least":5,"max_break":1`)) == "?#####..."
    expect_totals("a", 2, `"seconds":5.000,"distance":5.000,"visits":1,"longest_visit":5.000,`)
    expect draw("a", create("a", "bouts", `"of":1,"at_least":5,"max_break":0.999`)) == "?........"
  })
}

test "a lost frame doesn't end the longest bout, unless the handle is combined with another"
    with scenarios {
  with_server(() => {
    store("a", upload("m1", along_x("0 0 0 - 7 7 7")))
    expect draw("a", create("a", "still", `"speed":1`)) == "?##??##"
    expect draw("a", create("a", "bouts", `"of":1,"at_least":2,"max_break":2`)) == "?##?###"
    expect_totals("a", 2, `"seconds":5.000,"distance":0.000,"visits":1,"longest_visit":5.000,`)

    expect create("a", "window", `"from":0,"to":10`) == 3
    expect create("a", "not", `"of":2`) == 4
    cases = [
      ("all", `"of":[2,3]`, 3),
      ("all", `"of":[2]`, 5),
      ("any", `"of":[2]`, 5),
      ("any", `"of":[2,2]`, 3),
      ("not", `"of":4`, 3),
      ("bouts", `"of":2,"at_least":0`, 3),
      ("bouts", `"of":2,"at_least":0,"max_break":1`, 5),
    ]
    for (call, fields, longest) in cases {
      handle = create("a", call, fields)
      expect draw("a", handle) == "?##?###"
      expect_totals("a", handle, "\"longest_visit\":{longest}.000,")
    }
  })
}

test "the longest visit to a zone goes on from one of its bouts to the next" with scenarios {
  with_server(() => {
    store("a", upload("m1", along_x("0 0 - - 0 0")))
    expect create("a", "circle", `"center":[0,0],"radius":1`) == 1
    expect draw("a", create("a", "bouts", `"of":1,"at_least":2,"max_break":1`)) == "##??##"
    expect_totals("a", 2, `"longest_visit":4.000,`)
  })
}

test "a gap that's longer than `max_break` may or may not have been a break" with scenarios {
  with_server(() => {
    store("a", upload("m1", along_x("0 0 0 - 7 7 7")))
    expect create("a", "still", `"speed":1`) == 1
    expect draw("a", create("a", "bouts", `"of":1,"at_least":2,"max_break":1`)) == "?##??##"
    expect_totals("a", 2, `"seconds":4.000,"distance":0.000,"visits":1,"longest_visit":2.000,`)
    expect draw("a", create("a", "bouts", `"of":1,"at_least":3,"max_break":1`)) == "???????"
  })
}

test "a frame outside a zone is unknown if it lies in a possible bout only" with scenarios {
  with_server(() => {
    store("a", upload("m1", along_x("0 0 9 - 9 9 0 9")))
    expect draw("a", create("a", "circle", `"center":[0,0],"radius":1`)) == "##.?..#."
    expect draw("a", create("a", "bouts", `"of":1,"at_least":2,"max_break":1`)) == "##??...."
    expect draw("a", create("a", "not", `"of":2`)) == "..??####"
    expect_totals("a", 3, `"distance":18.000,`)
  })
}

// ## `after`

test "`after` takes in a stay, and the frames at most `lasting` later" with scenarios {
  with_server(() => {
    store("a", upload("m1", along_x("9 0 5 9 9 9 0 4")))
    expect draw("a", create_probe("a")) == ".#....#."
    expect draw("a", create("a", "after", `"of":1,"lasting":2`)) == ".###..##"
    expect_totals(
      "a",
      2,
      `"seconds":5.000,"distance":31.000,"visits":2,"longest_visit":3.000,"first_visit_at":1.000`,
    )
    expect draw("a", create("a", "after", `"of":1,"lasting":1.999`)) == ".##...##"
    expect draw("a", create("a", "after", `"of":1,"lasting":1.9996`)) == ".###..##"
    expect draw("a", create("a", "after", `"of":1,"lasting":0`)) == ".#....#."
    expect draw("a", create("a", "after", `"of":1,"lasting":10000000`)) == ".#######"
  })
}

test "the stay itself can be left out" with scenarios {
  with_server(() => {
    store("a", upload("m1", along_x("9 0 5 9 9 9 0 4")))
    expect create_probe("a") == 1
    expect create("a", "after", `"of":1,"lasting":2`) == 2
    expect create("a", "not", `"of":1`) == 3
    expect draw("a", create("a", "all", `"of":[2,3]`)) == "..##...#"
    expect_totals(
      "a",
      4,
      `"seconds":3.000,"distance":13.000,"visits":2,"longest_visit":2.000,"first_visit_at":2.000`,
    )
  })
}

test "each return starts the time afresh" with scenarios {
  with_server(() => {
    store("a", upload("m1", along_x("0 5 5 0 5 5 5")))
    expect create_probe("a") == 1
    expect draw("a", create("a", "after", `"of":1,"lasting":1`)) == "##.##.."
    expect_totals("a", 2, `"visits":2,`)
    expect draw("a", create("a", "after", `"of":1,"lasting":2`)) == "######."
    expect_totals("a", 3, `"visits":1,"longest_visit":6.000,`)
  })
}

test "`lasting` follows each track's own rate" with scenarios {
  with_server(() => {
    store("a", upload("m1", along_x("0 5 5 5 5"), fps: "30"))
    store("a", upload("m2", along_x("0 5 5 5 5"), fps: "29.97"))
    expect create_probe("a") == 1
    expect create("a", "after", `"of":1,"lasting":0.1`) == 2
    expect [draw("a", 2), draw("a", 2, animal: "m2")] == ["####.", "###.."]
    expect_totals("a", 2, `"seconds":0.133,`)
    expect_totals("a", 2, `"seconds":0.100,`, animal: "m2")
    expect create("a", "after", `"of":1,"lasting":0.101`) == 3
    expect [draw("a", 3), draw("a", 3, animal: "m2")] == ["####.", "####."]
  })
}

test "still after a touch" with scenarios {
  with_server(() => {
    store("a", upload("m1", along_x("9 0 5 5 5 5 5")))
    expect create_probe("a") == 1
    expect create("a", "after", `"of":1,"lasting":3`) == 2
    expect create("a", "still", `"speed":1`) == 3
    expect draw("a", create("a", "all", `"of":[2,3]`)) == "...##.."
    expect_totals(
      "a",
      4,
      `"seconds":2.000,"distance":0.000,"visits":1,"longest_visit":2.000,"first_visit_at":3.000`,
    )
  })
}

test "after a window" with scenarios {
  with_server(() => {
    store("a", upload("m1", along_x("5 5 5 5 5 5")))
    expect create("a", "window", `"from":1,"to":2`) == 1
    expect draw("a", create("a", "after", `"of":1,"lasting":2`)) == ".###.."
  })
}

test "a lost frame leaves the time after it unknown, even for a window" with scenarios {
  with_server(() => {
    store("a", upload("m1", along_x("5 5 5 5 5 5 - 5 5 5")))
    expect create("a", "window", `"from":1,"to":2`) == 1
    expect draw("a", create("a", "after", `"of":1,"lasting":2`)) == ".###..???."
  })
}

test "a lost frame ends the longest visit to an `after` just if it has a speed in it"
    with scenarios {
  with_server(() => {
    store("a", upload("m1", along_x("0 0 0 - 7 7 7")))
    expect create_probe("a") == 1
    expect draw("a", create("a", "after", `"of":1,"lasting":9`)) == "###?###"
    expect_totals("a", 2, `"seconds":6.000,"distance":0.000,"visits":1,"longest_visit":6.000,`)

    expect create("a", "still", `"speed":1`) == 3
    expect create("a", "bouts", `"of":3,"at_least":2,"max_break":2`) == 4
    for fields in [`"of":3,"lasting":9`, `"of":4,"lasting":0`] {
      handle = create("a", "after", fields)
      expect draw("a", handle) == "?##?###"
      expect_totals(
        "a",
        handle,
        `"seconds":5.000,"distance":0.000,"visits":1,"longest_visit":3.000,`,
      )
    }
  })
}
