// Checks generated conditions and tracks against a slow model, which is written from README.md and
// looks at one frame at a time. It does its geometry in floats, and by other methods than
// zone.stet.
import math { tau }
import ./condition { Condition }
import ./geometry { Coordinate, Point }
import ./measurement { Measurement, Visits, longest_visit_rule, measure }
import ./track { Track }
import ./verdict { Verdict }
import ./zone

// ## What's generated

pub table Rate | millihertz: Int {
  one          | 1000
  two          | 2000
  three        | 3000
  ntsc         | 29_970
  pal          | 25_000
  time_lapse   | 333
  high_speed   | 2_000_000
}

// The grid is small, so that the mouse often lands on an outline or stays where it is.
pub type Millimeters = Int where -2 <= it <= 3
pub data Spot { x: Millimeters, y: Millimeters }

pub type HalfMillimeters = Int where 0 <= it <= 10
pub type HalfFrames = Int where 0 <= it <= 15

// A time or a speed is put at a threshold of some frame rate, or one thousandth above that.
pub data Time { halves: HalfFrames, is_above: Bool }
pub data Speed { step: Spot, is_above: Bool }

pub fn Time.milliseconds(self, rate: Rate) -> Int {
  @halves * 500_000 / rate.millihertz + Int(@is_above)
}

// A time that's left out is 0.
fn or_zero(time: Time?, rate: Rate) -> Int { time?.milliseconds(rate) else 0 }

pub fn Speed.micrometers(self, rate: Rate) -> Int {
  step_between(Spot { x: 0, y: 0 }, @step) * rate.millihertz / 1000 + Int(@is_above)
}

pub type Corners = List<Spot> where 3 <= it.size <= 8

pub type Shape =
  | circle(center: Spot, radius: HalfMillimeters)
  | rectangle(Spot, Spot)
  | polygon(Corners)

pub type Question =
  | in_zone(Shape)
  | near_wall(Shape, within: HalfMillimeters)
  | window(from: Time, length: Time)
  | still(Speed, over: Time?)
  | bouts(Question, at_least: Time, max_break: Time?)
  | after(Question, lasting: Time)
  | opposite(Question)
  | both(Question, Question)
  | either(Question, Question)

pub data Recording { rate: Rate, positions: List<Spot?> }

// ## The real code

fn Spot.point(self) -> Point { Point { x: Coordinate(@x * 1000), y: Coordinate(@y * 1000) } }

fn Recording.track(self) -> Track {
  frames = @positions.map(frame => frame.map(spot => spot.point()))
  Track { animal: "m1", rate: @rate.millihertz, frames }
}

fn Shape.build(self) -> zone.Zone {
  match self {
    :circle(center, radius) => :circle(center.point(), radius * 500)
    :rectangle(a, b) => zone.rectangle(a.point(), b.point())
    :polygon(corners) => :polygon(corners.map(corner => corner.point()))
  }
}

fn Question.build(self, rate: Rate) -> Condition {
  match self {
    :in_zone(shape) => condition.in_zone(shape.build())
    :near_wall(shape, within) => condition.in_zone(shape.build()).near_wall(within * 500)
    :window(from, length) => {
      start = from.milliseconds(rate)
      condition.window(start, start + length.milliseconds(rate))
    }
    :still(speed, over) => condition.still(speed.micrometers(rate), or_zero(over, rate))
    :bouts(part, at_least, max_break) =>
      part.build(rate).bouts(at_least.milliseconds(rate), or_zero(max_break, rate))
    :after(part, time) => part.build(rate).after(time.milliseconds(rate))
    :opposite(part) => part.build(rate).opposite()
    :both(a, b) => a.build(rate).both(b.build(rate))
    :either(a, b) => a.build(rate).either(b.build(rate))
  }
}

// ## The model of the plane

// On this grid, two lengths that differ do so by far more than this.
const float_error = 1e-9

fn Spot.distance(self, x: F64, y: F64) -> F64 { (F64(@x) - x).hypot(F64(@y) - y) }

// In whole micrometers.
fn step_between(a: Spot, b: Spot) -> Int {
  (a.distance(F64(b.x), F64(b.y)) * 1000.0).round().to_int() else panic("the grid is small")
}

fn Shape.edges(self) -> List<(Spot, Spot)> {
  corners: List<Spot> = match self {
    :circle(_, _) => []
    :rectangle(a, b) => [a, Spot { x: a.x, y: b.y }, b, Spot { x: b.x, y: a.y }]
    :polygon(all) => all
  }

  List.filled_by(corners.size, at => (corners[at], corners[(at + 1) % corners.size]))
}

fn distance_to_edge(a: Spot, b: Spot, spot: Spot) -> F64 {
  (dx, dy) = (F64(b.x - a.x), F64(b.y - a.y))
  along = F64(spot.x - a.x) * dx + F64(spot.y - a.y) * dy
  way = if a == b { 0.0 } else { (along / (dx * dx + dy * dy)).clamp(0.0, 1.0) }
  spot.distance(F64(a.x) + way * dx, F64(a.y) + way * dy)
}

fn Shape.is_near_wall(self, spot: Spot, within: HalfMillimeters) -> Bool {
  limit = F64(within) / 2.0 + float_error
  if self is :circle(center, radius) {
    return (spot.distance(F64(center.x), F64(center.y)) - F64(radius) / 2.0).abs() <= limit
  }

  @edges().any(((a, b)) => distance_to_edge(a, b, spot) <= limit)
}

// A spot is enclosed once for each full turn that the outline makes around it.
fn Shape.has(self, spot: Spot) -> Bool {
  if @is_near_wall(spot, 0) { return true }
  if self is :circle(center, radius) {
    return spot.distance(F64(center.x), F64(center.y)) < F64(radius) / 2.0
  }

  var turns = 0.0
  for (a, b) in @edges() {
    turn = (spot.bearing(b) - spot.bearing(a)) / tau
    turns += turn - turn.round()
  }

  (turns.round().to_int() else panic("there are few corners")) % 2 != 0
}

fn Spot.bearing(self, to: Spot) -> F64 { F64(to.y - @y).atan2(F64(to.x - @x)) }

// ## The model of conditions, in which none means unknown

fn Recording.step(self, at: Int) -> Int? {
  if at == 0 { return none }
  step_between(try @positions[at - 1], try @positions[at])
}

// In micrometers a second. The interval grows a step at a time, at each end in turn.
fn Recording.speed(self, at: Int, over: Int) -> F64? {
  steps = (F64(over * @rate.millihertz) / 1_000_000.0).round()
  var first = at - 1, last = at
  while F64(last - first) < steps {
    if last - at < at - first { last += 1 } else { first -= 1 }
  }

  if first < 0 or last >= @positions.size { return none }
  length = step_between(try @positions[first], try @positions[last])
  F64(length * @rate.millihertz) / F64((last - first) * 1000)
}

// How long that many frames last. If that's a whole number, the float is exact.
pub fn Recording.milliseconds(self, frames: Int) -> F64 {
  F64(frames * 1_000_000) / F64(@rate.millihertz)
}

// The question's times and speeds are put at the thresholds of `rate`.
pub fn Question.answers(self, rate: Rate, recording: Recording) -> List<Bool?> {
  parts: List<List<Bool?>> = match self {
    :bouts(part, _, _) | :after(part, _) | :opposite(part) => [part.answers(rate, recording)]
    :both(a, b) | :either(a, b) => [a.answers(rate, recording), b.answers(rate, recording)]
    :in_zone(_) | :near_wall(_, _) | :window(_, _) | :still(_, _) => []
  }

  List.filled_by(recording.positions.size, at => @answer(rate, recording, parts, at))
}

fn Question.answer(self, rate: Rate, recording: Recording, parts: [List<Bool?>], at: Int) -> Bool? {
  spot = try recording.positions[at]
  yeses = parts.count(part => part[at] == true)
  noes = parts.count(part => part[at] == false)
  match self {
    :in_zone(shape) => shape.has(spot)
    :near_wall(shape, within) => shape.is_near_wall(spot, within)
    :window(from, length) => {
      start = from.milliseconds(rate)
      F64(start) <= recording.milliseconds(at) < F64(start + length.milliseconds(rate))
    }
    :still(limit, over) =>
      (try recording.speed(at, or_zero(over, rate))) < F64(limit.micrometers(rate))
    :after(_, time) => {
      limit = F64(time.milliseconds(rate))
      recent = List
        .filled_by(at + 1, apart => apart)
        .filter(apart => recording.milliseconds(apart) <= limit)
        .map(apart => parts[0][at - apart])
      if recent.has(true) { true } else if recent.has(none) { none } else { false }
    }
    :opposite(_) => not (try parts[0][at])
    :both(_, _) => if noes > 0 { false } else if yeses == 2 { true } else { none }
    :either(_, _) => if yeses > 0 { true } else if noes == 2 { false } else { none }
    :bouts(_, _, _) => {
      if @find_bouts(rate, recording, parts[0], if_unknown: false).any(bout => bout.has(at)) {
        return true
      }

      possible = @find_bouts(rate, recording, parts[0], if_unknown: true)
      if possible.any(bout => bout.has(at)) or parts[0][at] is none { none } else { false }
    }
  }
}

fn Question.asks_speed(self) -> Bool {
  if self is :bouts(part, _, _) | :after(part, _) | :opposite(part) { return part.asks_speed() }
  if self is :both(a, b) | :either(a, b) { return a.asks_speed() or b.asks_speed() }
  self is :still(_, _)
}

data Run { first: Int, last: Int }

fn Run.has(self, at: Int) -> Bool { @first <= at <= @last }

// `of` has the answers to the question that these are the bouts of.
fn Question.find_bouts(
  self,
  rate: Rate,
  recording: Recording,
  of: [Bool?],
  if_unknown: Bool,
) -> List<Run> {
  :bouts(_, at_least, max_break) = self else panic("the question is about bouts")
  var runs = List<Run>()
  for at, answer in of {
    if not (answer else if_unknown) { continue }
    if runs.last() is some(run)
        and recording.milliseconds(at - run.last - 1) <= F64(or_zero(max_break, rate)) {
      runs[runs.size - 1].last = at
    } else {
      runs.push(Run { first: at, last: at })
    }
  }

  needed = F64(at_least.milliseconds(rate))
  runs.filter(run => recording.milliseconds(run.last - run.first + 1) >= needed)
}

pub fn totals(
  question: Question,
  rate: Rate,
  recording: Recording,
  answers: [Bool?],
) -> Measurement {
  visits = answers
    .split_where(answer => answer == false)
    .map(stretch => stretch.count(answer => answer == true))
    .filter(length => length > 0)
  runs = if question is :bouts(part, _, _) {
    question.find_bouts(rate, recording, part.answers(rate, recording), if_unknown: false)
      .map(bout => answers[bout.first..bout.last + 1].count(answer => answer == true))
  } else {
    answers.split_where(answer => answer != true).map(run => run.size)
  }

  steps =
    List.filled_by(answers.size, at => if answers[at] == true { recording.step(at) } else { none })
  Measurement {
    inside: answers.count(answer => answer == true),
    outside: answers.count(answer => answer == false),
    unknown: answers.count(answer => answer is none),
    visits: Visits {
      count: visits.size,
      longest: (if question.asks_speed() { runs.max() } else { visits.max() }) else 0,
      first_at: answers.find(true),
    },
    distance: steps.sum(step => step else 0),
  }
}

// ## Tests

fn as_answer(verdict: Verdict) -> Bool? {
  if verdict == :unknown { none } else { verdict == :inside }
}

fn expect_agreement(question: Question, recording: Recording) {
  track = recording.track()
  built = question.build(recording.rate)
  verdicts = built.judge(track)
  answers = question.answers(recording.rate, recording)
  expect verdicts.map(as_answer) == answers
  expect measure(track.frames, verdicts, longest_visit_rule(built, track.rate))
    == totals(question, recording.rate, recording, answers)
}

test "verdicts and totals agree with the model" (question: Question, recording: Recording) {
  expect_agreement(question, recording)
}

// Generated tracks seldom rest for long, and generated questions are seldom about freezing.
test "freezing agrees with the model on every short track of rests, steps and lost frames" {
  slow = Speed { step: Spot { x: 0, y: 0 }, is_above: true }
  still = Question.still(slow, over: lasting(each(1, 2, 3)))
  freezing = Question.bouts(still, at_least: lasting(each(0, 3)), max_break: lasting(each(0..=3)))
  expect_agreement_on_short_tracks(freezing)
}

test "`after` agrees with the model on every short track of touches, rests and lost frames" {
  probe = Question.in_zone(:circle(Spot { x: 0, y: 0 }, 1))
  still = Question.still(Speed { step: Spot { x: 0, y: 0 }, is_above: true }, none)
  expect_agreement_on_short_tracks(:after(each(probe, still), lasting(each(0, 1, 2, 6))))
}

fn expect_agreement_on_short_tracks(question: Question) {
  choices: List<Spot?> = [none, Spot { x: 0, y: 0 }, Spot { x: 1, y: 0 }]
  for number in 0..3.pow(7) {
    positions = List.filled_by(7, at => choices[number / 3.pow(at) % 3])
    expect_agreement(question, Recording { rate: :one, positions })
  }
}

fn lasting(frames: Int) -> Time { Time { halves: 2 * frames, is_above: false } }

fn whole_grid() -> List<Spot?> {
  List.filled_by(36, at => Spot { x: at % 6 - 2, y: at / 6 - 2 })
}

test "a zone and its wall agree with the model at every spot" (
  shape: Shape,
  within: HalfMillimeters,
) {
  tour = Recording { rate: :one, positions: whole_grid() }
  expect_agreement(:in_zone(shape), tour)
  expect_agreement(:near_wall(shape, within), tour)
}

test "where a polygon crosses itself, what's enclosed twice is outside" {
  once: List<Spot> = [Spot { x: -2, y: -2 }, Spot { x: 3, y: -1 }, Spot { x: 0, y: 3 }]
  twice = Shape.polygon(once + once)
  expect not twice.build().contains(Spot { x: 0, y: 0 }.point())
  expect_agreement(:in_zone(twice), Recording { rate: :one, positions: whole_grid() })
}

test "a limit at the speed of any step, or just above it, agrees with the model" {
  rate = each(Rate.all)
  origin = Spot { x: 0, y: 0 }
  for step in whole_grid().filter_map(spot => spot) {
    there_and_back = Recording { rate, positions: [origin, step, origin] }
    expect_agreement(:still(Speed { step, is_above: false }, none), there_and_back)
    expect_agreement(:still(Speed { step, is_above: true }, none), there_and_back)
  }
}

test "losing a frame can only make answers unknown, and never adds to a total" (
  question: Question,
  recording: Recording,
) {
  whole = recording.track()
  built = question.build(recording.rate)
  before = built.judge(whole)
  for lost in 0..whole.frames.size {
    var damaged = copy whole
    damaged.frames[lost] = none
    after = built.judge(damaged)
    for at, verdict in after { expect verdict == :unknown or verdict == before[at] }

    more = measure(whole.frames, before, longest_visit_rule(built, whole.rate))
    less = measure(damaged.frames, after, longest_visit_rule(built, whole.rate))
    expect less.distance <= more.distance
    expect less.visits.count <= more.visits.count
    expect less.visits.longest <= more.visits.longest or not question.asks_speed()
  }
}

test "allowing longer breaks never takes a frame out of a bout" (
  question: Question,
  at_least: Time,
  recording: Recording,
) {
  part = question.build(recording.rate)
  judged = List.filled_by(16, halves => {
    max_break = Time { halves, is_above: true }.milliseconds(recording.rate)
    part.bouts(at_least.milliseconds(recording.rate), max_break).judge(recording.track())
  })

  for longer in 1..judged.size {
    for at, verdict in judged[longer - 1] {
      expect verdict != :inside or judged[longer][at] == :inside
    }
  }
}

type DropoutSize = Size where 1 <= it <= 20

test "README's rule for `max_break` carries a bout across a dropout, at any rate and `over`" (
  rate: Rate,
  over: Time,
  lost: DropoutSize,
) {
  steps = max((over.milliseconds(rate) * rate.millihertz + 500_000) / 1_000_000, 1)
  max_break = ((steps + lost) * 1_000_000).ceil_div(rate.millihertz)
  rest = List<Spot?>.filled(steps + 1, Spot { x: 0, y: 0 })
  track = Recording { rate, positions: rest + List.filled(lost, none) + rest }.track()
  freezing = condition.still(1, over.milliseconds(rate)).bouts(0, max_break)

  // Only the frames that are lost, or too near an end of the track to have a speed, are left out.
  totals = measure(track.frames, freezing.judge(track), longest_visit_rule(freezing, track.rate))
  expect totals.visits.longest == track.frames.size - lost - steps
}

test "`after` keeps the inside frames of its part, and of any shorter `lasting`" (
  question: Question,
  recording: Recording,
) {
  part = question.build(recording.rate)
  var before = part.judge(recording.track())
  for halves in 0..16 {
    time = Time { halves, is_above: true }.milliseconds(recording.rate)
    longer = part.after(time).judge(recording.track())
    for at, verdict in before { expect verdict != :inside or longer[at] == :inside }
    before = longer
  }
}
