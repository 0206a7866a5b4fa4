import ./samples { verdicts_of, walk }

fn measured(positions: Str, drawing: Str, rule: StayRule = :until_outside) -> Measurement {
  measure(walk(positions).frames, verdicts_of(drawing), rule)
}

test "frames, visits and distance" {
  expect measured("0134?579", ".##.?###") == Measurement {
    inside: 5,
    outside: 2,
    unknown: 1,
    visits: Visits { count: 2, longest: 3, first_at: 1 },
    distance: 7000,
  }
}

test "a gap doesn't split a visit, or lengthen it" {
  expect measured("11??11", "##??##").visits == Visits { count: 1, longest: 4, first_at: 0 }
}

test "two visits count as one if tracking was lost for the whole time between them" {
  expect measured("11911", "##.##").visits == Visits { count: 2, longest: 2, first_at: 0 }
  expect measured("11?11", "##?##").visits == Visits { count: 1, longest: 4, first_at: 0 }
}

test "where gaps end a stay, they still don't add a visit" {
  expect measured("11?999", "##??##", :until_break(0)).visits
    == Visits { count: 1, longest: 2, first_at: 0 }
}

test "a gap that's short enough for a break neither ends a stay nor lengthens it" {
  expect measured("11?111??111", "##??##???##", :until_break(2)).visits
    == Visits { count: 1, longest: 4, first_at: 0 }
}

test "the jump across a gap adds no distance" {
  expect measured("01?89", "##?##").distance == 2000
  expect measured("0?9?0", "#?#?#").distance == 0
}

test "a step belongs to the frame that it leads to" {
  expect measured("039", ".#.").distance == 3000
  expect measured("039", "#.#").distance == 6000
}

test "a track can be empty, or lost throughout" {
  nothing = Measurement { inside: 0, outside: 0, unknown: 0, visits: Visits {}, distance: 0 }
  expect measured("", "") == nothing
  expect measured("???", "???") == Measurement { ..nothing, unknown: 3 }
}
