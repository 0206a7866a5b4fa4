// Checks generated conditions and tracks against a slow model, which is written from README.md and
// looks at one frame at a time. Tracks lie along the x axis, and zone.tests covers the plane.
import ./condition { Condition }
import ./geometry { Coordinate, Point }
import ./measurement { Measurement, Visits, measure }
import ./track { Track }
import ./verdict { Verdict }

type Small = Int where 0 <= it <= 5
type Fps = Int where 1 <= it <= 3

// Lengths are in millimeters, and times in half seconds.
type Question =
  | circle(center: Small, radius: Small)
  | near_circle(center: Small, radius: Small, within: Small)
  | window(from: Small, length: Small)
  | still(speed: Small)
  | bouts(Question, at_least: Small)
  | opposite(Question)
  | both(Question, Question)
  | either(Question, Question)

data Recording { fps: Fps, positions: List<Small?> }

// ## The real code

fn on_axis(x: Small) -> Point { Point { x: Coordinate(x * 1000), y: 0 } }

fn Recording.track(self) -> Track {
  Track { animal: "m1", rate: @fps * 1000, frames: @positions.map(frame => frame.map(on_axis)) }
}

fn Question.build(self) -> Condition {
  match self {
    :circle(center, radius) => condition.in_zone(:circle(on_axis(center), radius * 1000))
    :near_circle(center, radius, within) =>
      Question.circle(center, radius).build().near_wall(within * 1000)
    :window(from, length) => condition.window(from * 500, (from + length) * 500)
    :still(speed) => condition.still(speed * 1000)
    :bouts(part, at_least) => part.build().bouts(at_least * 500)
    :opposite(part) => part.build().opposite()
    :both(a, b) => a.build().both(b.build())
    :either(a, b) => a.build().either(b.build())
  }
}

// ## The model, in which none means unknown

fn Recording.step(self, at: Int) -> Int? {
  if at == 0 { return none }
  ((try @positions[at]) - (try @positions[at - 1])).abs()
}

fn Question.answers(self, recording: Recording) -> List<Bool?> {
  parts: List<List<Bool?>> = match self {
    :bouts(part, _) | :opposite(part) => [part.answers(recording)]
    :both(a, b) | :either(a, b) => [a.answers(recording), b.answers(recording)]
    :circle(_, _) | :near_circle(_, _, _) | :window(_, _) | :still(_) => []
  }

  List.filled_by(recording.positions.size, at => @answer(recording, parts, at))
}

fn Question.answer(self, recording: Recording, parts: [List<Bool?>], at: Int) -> Bool? {
  x = try recording.positions[at]
  yeses = parts.count(part => part[at] == true)
  noes = parts.count(part => part[at] == false)
  match self {
    :circle(center, radius) => (x - center).abs() <= radius
    :near_circle(center, radius, within) => ((x - center).abs() - radius).abs() <= within
    :window(from, length) => from * recording.fps <= 2 * at < (from + length) * recording.fps
    :still(speed) => (try recording.step(at)) * recording.fps < speed
    :opposite(_) => not (try parts[0][at])
    :both(_, _) => if noes > 0 { false } else if yeses == 2 { true } else { none }
    :either(_, _) => if yeses > 0 { true } else if noes == 2 { false } else { none }
    :bouts(_, at_least) => {
      if not (try parts[0][at]) { return false }
      is_surely_long = 2 * run_around(parts[0], at, if_unknown: false) >= at_least * recording.fps
      may_be_long = 2 * run_around(parts[0], at, if_unknown: true) >= at_least * recording.fps
      if is_surely_long { true } else if may_be_long { none } else { false }
    }
  }
}

fn run_around(answers: [Bool?], at: Int, if_unknown: Bool) -> Int {
  var first = at, last = at
  while first > 0 and (answers[first - 1] else if_unknown) { first -= 1 }
  while last + 1 < answers.size and (answers[last + 1] else if_unknown) { last += 1 }
  last - first + 1
}

fn totals(recording: Recording, answers: [Bool?]) -> Measurement {
  visits = answers
    .split_where(answer => answer == false)
    .map(stretch => stretch.count(answer => answer == true))
    .filter(length => length > 0)
  steps =
    List.filled_by(answers.size, at => if answers[at] == true { recording.step(at) } else { none })
  Measurement {
    inside: answers.count(answer => answer == true),
    outside: answers.count(answer => answer == false),
    unknown: answers.count(answer => answer is none),
    visits: Visits {
      count: visits.size,
      longest: visits.max() else 0,
      first_at: answers.find(true),
    },
    distance: steps.sum(step => step else 0) * 1000,
  }
}

fn as_answer(verdict: Verdict) -> Bool? {
  if verdict == :unknown { none } else { verdict == :inside }
}

test "verdicts and totals agree with the model" (question: Question, recording: Recording) {
  track = recording.track()
  verdicts = question.build().judge(track)
  answers = question.answers(recording)
  expect verdicts.map(as_answer) == answers
  expect measure(track.frames, verdicts) == totals(recording, answers)
}

test "losing a frame can only make answers unknown, and never adds to a total" (
  question: Question,
  recording: Recording,
) {
  whole = recording.track()
  before = question.build().judge(whole)
  for lost in 0..whole.frames.size {
    var damaged = copy whole
    damaged.frames[lost] = none
    after = question.build().judge(damaged)
    for at, verdict in after { expect verdict == :unknown or verdict == before[at] }

    (more, less) = (measure(whole.frames, before), measure(damaged.frames, after))
    expect less.distance <= more.distance
    expect less.visits.count <= more.visits.count
  }
}
