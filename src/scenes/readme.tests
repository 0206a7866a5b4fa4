// Follows README.md's example and its recipes for freezing, as it shows them.
import json
import random
import server/scenarios { close }
import /src/main { with_server }
import /src/refusal { Goodbye, Refusal }
import ./client {
  along_x, create, decimal, draw, error_of, expect_totals, measure, request, send_all, store,
  upload,
}

// ## Reading a recipe

const readme: [u8] = embed "../../README.md"

// The lines of JSON that README.md shows under a heading.
fn recipe(heading: Str) -> List<Text> {
  section = readme.utf8_lossy().cut_text("\n## {heading}\n").1 else panic("README has no {heading}")
  shown = section.cut_text("\n## ").0.lines().filter(line => line.starts_with(`    {"id"`))
  shown.map(line => Text(line.trim()))
}

// Sends a recipe's requests on a connection that has no handles, and returns the handle that the
// last of them measures.
fn follow(connection: Str, lines: [Text]) -> Int {
  for reply in send_all(connection, lines) { expect error_of(reply) is none }
  json.parse(lines[lines.size - 1]).at("of").int()
}

// Opens the connection afresh, and scores freezing within the zone or window that becomes handle 1.
fn freezing_within(connection: Str, call: Str, fields: Str) -> Int {
  close(connection)
  var lines = recipe("Freezing in a zone or a window")
  lines[0] = request(1, call, fields)
  follow(connection, lines)
}

// ## Tracks to try them on

// Ten minutes at 30 frames a second, in which the mouse walks at 90 mm/s and freezes by turns, for
// 6 s each. The tracker is up to 0.5 mm off on each axis, and loses 5% of the frames.
fn jittery_frames() -> Text {
  var rng = random.new(1), x = 0.0, frames = List<Text>()
  for at in 0..18_000 {
    if at % 360 < 180 { x += 3.0 }
    spot = "[{(x + rng.float() - 0.5).to_fixed(3)},{(rng.float() - 0.5).to_fixed(3)}]"
    frames.push(if rng.below(20) == 0 { "null" } else { spot })
  }

  "[{frames.join(",")}]"
}

// 4 s of rest, in which `count` frames are lost from frame 60 on.
fn rest_with_dropout(count: Size) -> Text {
  "0 ".repeat(60) + "- ".repeat(count) + "0 ".repeat(60 - count)
}

// At 30 frames a second, it lasts up to 0.3 s, and follows more than 0.2 s of tracking.
data Dropout { tracked: Int where 7 <= it <= 60, lost: Int where 1 <= it <= 9 }

type Dropouts = List<Dropout> where it.size <= 8

// A stay near the probe's edge, which is at 435. A step of 4 mm or more isn't still.
data Stay { x: NearProbe?, frames: Int where 1 <= it <= 70 }

type NearProbe = Int where 432 <= it <= 437
type Stays = List<Stay> where it.size <= 8

// Uploads a mouse that begins with a freeze, and draws its freezing on the whole track.
fn upload_stays(connection: Str, stays: Stays) -> Text {
  xs = stays.map(stay => (stay.x.map(x => "{x} ") else "- ").repeat(stay.frames))
  store(connection, upload("m1", along_x("434 ".repeat(70) + xs.join("")), fps: "30"))
  draw(connection, follow(connection, recipe("Scoring freezing")))
}

// ## The example and the errors

test "the example gets the replies that are shown" with scenarios {
  lines = recipe("An example: still while near the wall")
  (requests, replies) = (lines[..6], lines[6..])
  with_server(() => { expect send_all("a", requests) == replies })
}

test "every error is listed, with whether it closes the connection" {
  errors = readme.utf8_lossy().cut_text("\n### Errors\n").1 else panic("README has no errors")
  (kept, closed) = errors.cut_text("\n### ").0.cut_text("close the connection")
  for refusal in Refusal.all { expect kept.contains("`{refusal.name}`") }
  for goodbye in Goodbye.all { expect closed?.contains("`{goodbye.name}`") == true }
}

// ## Scoring freezing

test "README's way to score freezing finds it despite jitter and dropouts" with scenarios {
  with_server(() => {
    store("a", upload("m1", jittery_frames(), fps: "30"))
    freezing = follow("a", recipe("Scoring freezing"))
    expect create("a", "still", `"speed":20`) == 3
    expect_totals("a", create("a", "bouts", `"of":3,"at_least":2`), `"seconds":0.000,`)

    replies = send_all("a", [measure(2, freezing)])
    reply = json.parse(replies[0])
    expect reply.at("result").at("visits").int() == 50

    // Of the 300 s, about 15 are in lost frames, and about 6 are blurred at the ends of bouts.
    expect 270 * 30 <= reply.at("result").at("inside").int() <= 285 * 30
  })
}

test "freezing survives a dropout of 0.3 s, and no longer one" with scenarios {
  with_server(() => {
    (lost, seconds, visits) = each((4, "3.667", 1), (9, "3.500", 1), (10, "0.000", 0))
    store("a", upload("m1", along_x(rest_with_dropout(lost)), fps: "30"))
    expect_totals(
      "a",
      follow("a", recipe("Scoring freezing")),
      "\"seconds\":{seconds},\"distance\":0.000,\"visits\":{visits},",
    )
  })
}

test "by each recipe, short dropouts within a freeze cost only their own frames" (
  dropouts: Dropouts,
) with scenarios {
  // The mouse touches the probe, and freezes beside it.
  var damaged = "435 "
  for dropout in dropouts {
    damaged.add("434 ".repeat(dropout.tracked) + "- ".repeat(dropout.lost))
  }

  damaged.add("434 ".repeat(70))

  with_server(() => {
    store("a", upload("m1", along_x(damaged), fps: "30"))
    store("a", upload("m2", along_x(damaged.replace("-", "434")), fps: "30"))
    freezing = match each(0..3) {
      0 => follow("a", recipe("Scoring freezing"))
      1 => follow("a", recipe("Freezing after each touch of a probe"))
      else => freezing_within("a", "window", `"from":0,"to":10`)
    }

    (scored, whole) = (draw("a", freezing), draw("a", freezing, animal: "m2"))
    expect whole.count("#") >= 60
    for at, x in damaged.words().list() {
      expect (scored[at] == '#') == (whole[at] == '#' and x != "-")
    }
  })
}

// ## In a zone or a window

test "a mouse that rests on the line between two zones freezes half the time in each"
    with scenarios {
  with_server(() => {
    frames = List.filled(900, "[200.1,100],[199.9,100]").join(",")
    store("a", upload("m1", "[{frames}]", fps: "30"))
    for zone in [`"from":[0,0],"to":[200,400]`, `"from":[200.001,0],"to":[400,400]`] {
      freezing = freezing_within("a", "rectangle", zone)
      expect_totals("a", freezing, `"seconds":29.900,`)
      expect_totals("a", freezing, `"visits":897,"longest_visit":0.033,`)
    }
  })
}

test "a freeze across the end of a minute counts partly in each" with scenarios {
  with_server(() => {
    xs = List.filled_by(3600, at => "{4 * (at - (at - 1749).clamp(0, 102))}")
    store("a", upload("m1", along_x(xs.join(" ")), fps: "30"))
    expect_totals("a", follow("a", recipe("Scoring freezing")), `"seconds":3.233,`)
    expect_totals("a", freezing_within("a", "window", `"from":0,"to":60`), `"seconds":1.600,`)
    expect_totals("a", freezing_within("a", "window", `"from":60,"to":120`), `"seconds":1.633,`)
  })
}

test "freezing in a zone is the freezing at just the frames that are in it" (
  stays: Stays,
  edge: NearProbe,
) with scenarios {
  with_server(() => {
    whole = upload_stays("a", stays)
    scored = draw("a", freezing_within("a", "rectangle", "\"from\":[0,0],\"to\":[{edge},1]"))
    for at, there in draw("a", 1).bytes {
      expect (scored[at] == '#') == (there == '#' and whole[at] == '#')
    }
  })
}

type BinMilliseconds = Int where 1000 <= it <= 10_000

test "each frame of freezing counts in its own time bin, and in no other" (
  stays: Stays,
  width: BinMilliseconds,
) with scenarios {
  with_server(() => {
    whole = upload_stays("a", stays)
    for bin in 0..=whole.size * 1000 / (30 * width) {
      times = "\"from\":{decimal(bin * width)},\"to\":{decimal((bin + 1) * width)}"
      for at, mark in draw("a", freezing_within("a", "window", times)).bytes {
        expect (mark == '#') == (at * 1000 / (30 * width) == bin and whole[at] == '#')
      }
    }
  })
}

// ## After a touch

test "README's probe example finds just the freezing that follows the touch" with scenarios {
  with_server(() => {
    store("a", upload("m1", jittery_frames(), fps: "30"))
    drawing = draw("a", follow("a", recipe("Freezing after each touch of a probe")))

    // The touch ends at about frame 154, and the walk at 179. Frame 181 is the first whose interval
    // has just one 3 mm step in it, which makes 15 mm/s.
    touch_end = draw("a", 1).find_last('#') else panic("the mouse walks past the probe")
    expect drawing.find('#') == 181
    expect drawing.find_last('#') == touch_end + 150
    expect_totals("a", 6, `"visits":1,`)
  })
}

test "the probe example leaves out a short touch" with scenarios {
  with_server(() => {
    store(
      "a",
      upload(
        "m1",
        along_x("435 " + "434 ".repeat(40) + "435 ".repeat(9) + "434 ".repeat(40)),
        fps: "30",
      ),
    )
    freezing = follow("a", recipe("Freezing after each touch of a probe"))
    expect draw("a", freezing) == ".??" + "#".repeat(38) + ".".repeat(9) + "#".repeat(37) + "???"
    expect_totals("a", freezing, `"seconds":2.500,`)
  })
}

test "freezing after a touch is the freezing at just the frames that follow one" (stays: Stays)
    with scenarios {
  with_server(() => {
    whole = upload_stays("a", stays)
    close("a")
    scored = draw("a", follow("a", recipe("Freezing after each touch of a probe")))
    probe = draw("a", 1)
    for at, touch in probe.bytes {
      follows = touch == '.' and probe[max(at - 150, 0)..at].has('#')
      expect (scored[at] == '#') == (follows and whole[at] == '#')
    }
  })
}
