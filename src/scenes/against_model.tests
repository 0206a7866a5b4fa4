// Compares what a client reads with the slow model in model.tests.
import server/scenarios
import /src/main { with_server }
import /src/model { Question, Rate, Recording, Shape, Spot, Time }
import ./client {
  create, decimal, error_of, list_spans, measure, read_spans, release, replies_to, send, send_all,
  upload,
}

// ## Sending the model's tracks and questions

fn position(spot: Spot) -> Text { "[{spot.x},{spot.y}]" }

fn store_in_pieces(connection: Str, animal: Str, recording: Recording, piece_size: Int) {
  frames = recording.positions.map(frame => frame.map(position) else "null")
  fps = decimal(recording.rate.millihertz)
  for start in 0..max(frames.size, 1) by piece_size {
    end = min(start + piece_size, frames.size)
    line = upload(animal, "[{frames[start..end].join(",")}]", fps, start, frames.size)
    expect send(connection, line)
      == "\{\"id\":1,\"done\":\{\"frames\":{end},\"stored\":{end == frames.size}}}"
  }
}

fn create_zone(connection: Str, shape: Shape) -> Int {
  match shape {
    :circle(center, radius) => create(
      connection,
      "circle",
      "\"center\":{position(center)},\"radius\":{decimal(radius * 500)}",
    )
    :rectangle(a, b) =>
      create(connection, "rectangle", "\"from\":{position(a)},\"to\":{position(b)}")
    :polygon(corners) =>
      create(connection, "polygon", "\"corners\":[{corners.map(position).join(",")}]")
  }
}

// Makes a condition, and then releases the handles that it was made from.
fn create_from(connection: Str, parts: [Int], call: Str, fields: Str) -> Int {
  handle = create(connection, call, fields)
  for part in parts { expect error_of(send(connection, release(part))) is none }
  handle
}

fn optional_time(field: Str, time: Time?, rate: Rate) -> Text {
  if time is some(given) { ",\"{field}\":{decimal(given.milliseconds(rate))}" } else { "" }
}

fn ask(connection: Str, question: Question, rate: Rate) -> Int {
  match question {
    :in_zone(shape) => create_zone(connection, shape)
    :near_wall(shape, within) => {
      of = create_zone(connection, shape)
      create_from(connection, [of], "near_wall", "\"of\":{of},\"within\":{decimal(within * 500)}")
    }
    :window(from, length) => {
      start = from.milliseconds(rate)
      end = start + length.milliseconds(rate)
      create(connection, "window", "\"from\":{decimal(start)},\"to\":{decimal(end)}")
    }
    :still(speed, over) | :opposite(:still(speed, over)) => create(
      connection,
      if question is :still(_, _) { "still" } else { "moving" },
      "\"speed\":{decimal(speed.micrometers(rate))}" + optional_time("over", over, rate),
    )
    :opposite(part) => {
      of = ask(connection, part, rate)
      create_from(connection, [of], "not", "\"of\":{of}")
    }
    :bouts(part, at_least, max_break) => {
      of = ask(connection, part, rate)
      fields = "\"of\":{of},\"at_least\":{decimal(at_least.milliseconds(rate))}"
      create_from(connection, [of], "bouts", fields + optional_time("max_break", max_break, rate))
    }
    :after(part, lasting) => {
      of = ask(connection, part, rate)
      create_from(
        connection,
        [of],
        "after",
        "\"of\":{of},\"lasting\":{decimal(lasting.milliseconds(rate))}",
      )
    }
    :both(a, b) | :either(a, b) => {
      of = [ask(connection, a, rate), ask(connection, b, rate)]
      create_from(
        connection,
        of,
        if question is :both(_, _) { "all" } else { "any" },
        "\"of\":[{of[0]},{of[1]}]",
      )
    }
  }
}

// ## The replies that it expects

fn seconds(recording: Recording, frames: Int) -> Text {
  decimal(recording.milliseconds(frames).round().to_int() else panic("the track is short"))
}

fn expected_result(
  animal: Str,
  question: Question,
  rate: Rate,
  recording: Recording,
  answers: [Bool?],
) -> Text {
  totals = model.totals(question, rate, recording, answers)
  first = totals.visits.first_at.map(frame => seconds(recording, frame)) else "null"
  "\{\"id\":2,\"result\":\{\"animal\":\"{animal}\",\"frames\":{answers.size},"
    + "\"inside\":{totals.inside},\"outside\":{totals.outside},\"unknown\":{totals.unknown},"
    + "\"seconds\":{seconds(recording, totals.inside)},\"distance\":{decimal(totals.distance)},"
    + "\"visits\":{totals.visits.count},"
    + "\"longest_visit\":{seconds(recording, totals.visits.longest)},\"first_visit_at\":{first}}}"
}

fn mark_of(answer: Bool?) -> Text {
  if answer is none { "?" } else if answer == true { "#" } else { "." }
}

// Runs `measure` and `spans` together, and releases their handle as soon as they have begun.
fn expect_replies_of_model(
  connection: Str,
  question: Question,
  recordings: [Recording],
  piece_size: Int,
) {
  rate = recordings[0].rate
  for at, recording in reverse recordings { store_in_pieces("lab", "m{at}", recording, piece_size) }
  handle = ask(connection, question, rate)
  replies = send_all(connection, [measure(2, handle), list_spans(3, handle), release(handle)])

  var results = replies_to(2, replies), pages = replies_to(3, replies)
  for at, recording in recordings {
    answers = question.answers(rate, recording)
    expect read_spans(edit pages, "m{at}") == answers.map(mark_of).join("")
    expect results.remove(0) == expected_result("m{at}", question, rate, recording, answers)
  }

  expect results == ["\{\"id\":2,\"done\":\{\"animals\":{recordings.size}}}"]
  expect pages == ["\{\"id\":3,\"done\":\{\"animals\":{recordings.size}}}"]
}

// ## Tests

data ShortRecording { recording: Recording } where recording.positions.size <= 30
type Cohort = List<ShortRecording> where 1 <= it.size <= 3
type PieceSize = Int where 1 <= it <= 30

test "spans and measure agree with each other, and with the model" (
  question: Question,
  cohort: Cohort,
  piece_size: PieceSize,
) with scenarios {
  recordings = cohort.map(each => each.recording)
  with_server(() => expect_replies_of_model("a", question, recordings, piece_size))
}

test "they agree over several pages of spans, at every rate" with scenarios {
  lap: List<Spot?> = [
    Spot { x: 0, y: 0 },
    Spot { x: 1, y: 2 },
    none,
    Spot { x: -1, y: 1 },
    Spot { x: 3, y: 3 },
  ]
  recordings =
    Rate.all.map(rate => Recording { rate, positions: List.filled_by(3001, at => lap[at % 5]) })
  nest = Question.in_zone(:circle(Spot { x: 0, y: 1 }, 4))
  with_server(() => expect_replies_of_model("a", nest, recordings, piece_size: 700))
}
