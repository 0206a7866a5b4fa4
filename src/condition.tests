import ./samples { drawn, walk }

fn Condition.draw(self, positions: Str) -> Text { drawn(@judge(walk(positions))) }

// From 0 to 4 mm along the x axis.
fn nest() -> Condition { in_zone(:circle(Point { x: 2000, y: 0 }, 2000)) }

test "a zone and its wall go by position" {
  expect nest().draw("02?459") == "##?#.."
  expect nest().near_wall(1000).draw("02?459") == "#.?##."
}

test "a window includes its start and not its end, and a lost frame in it is unknown" {
  expect window(1000, 4000).draw("00?00?") == ".#?#.?"
  expect window(1001, 3001).draw("00000") == "..##."
  expect window(1000, 1000).draw("000") == "..."
  expect window(1, 0) fails :backward_window
}

test "a window follows a fractional frame rate" {
  verdicts = window(100_000, 200_000).judge(walk("0".repeat(6000), rate: 29_970))
  expect verdicts.find(:inside) == 2997
  expect verdicts.count(each => each == :inside) == 2997
}

test "stillness is a speed below the limit" {
  expect still(2000).draw("001366") == "?##..#"
  expect drawn(still(2000).judge(walk("001366", rate: 2000))) == "?#...#"
}

test "a mouse that's found where it was lost isn't known to have been still" {
  expect still(1000).draw("55??55") == "?#???#"
  expect still(1000).opposite().draw("55??55") == "?.???."
}

test "a mouse that goes out and back within an interval counts as still" {
  expect still(1000, over: 2000).draw("0009000") == "?#.#.#?"
}

test "an interval may be as long as the track" {
  expect still(1000, over: 4000).draw("00000") == "??#??"
  expect still(1000, over: 5000).draw("00000") == "?????"
  expect still(1000, over: 5000).draw("") == ""
}

test "a bout lasts at least as long as was asked" {
  moving = still(1000).opposite()
  expect moving.bouts(2000).draw("0011234466") == "?...###..."
  expect moving.bouts(3000).draw("0011234466") == "?...###..."
  expect moving.bouts(3001).draw("0011234466") == "?........."
}

test "an `after` runs on through a gap, whose own frames stay unknown" {
  expect nest().after(3000).draw("91?99999") == ".#?##?.."
  expect nest().after(1000).draw("91??19") == ".#??##"
  expect nest().after(3000).draw("") == ""
}

test "a frame is unknown for an `after` that could have begun unseen" {
  expect nest().after(2000).draw("9?9999") == ".???.."
  expect nest().after(2000).draw("9?19999") == ".?###.."
  expect nest().after(0).draw("9?19") == ".?#."
  expect still(1000).after(2000).draw("01234456") == "???..###"
}

test "one side of a combination can settle a tracked frame whose speed is unknown" {
  expect still(1000).both(nest()).draw("11?99?1") == "?#?..??"
  expect still(1000).either(nest()).draw("11?99?1") == "##??#?#"
}

test "only a zone has a wall" {
  expect still(1000).near_wall(1) fails :not_a_zone
  expect nest().opposite().near_wall(1) fails :not_a_zone
}

test "a condition can't keep doubling" {
  var doubled = nest()
  for _ in 0..8 { doubled = doubled.both(doubled) }
  expect doubled.either(doubled) fails :too_complex
}

test "the deepest condition can be judged" {
  var deep = nest()
  for _ in 0..999 { deep = deep.opposite() }
  expect deep.draw("1?9") == ".?#"
  expect deep.opposite() fails :too_complex
}

test "neither an interval nor a break adds a part" {
  var deep = still(1000, over: 2000)
  for _ in 0..999 { deep = deep.bouts(1000, max_break: 1000) }
  expect deep.draw("0000") == "?##?"
  expect deep.opposite() fails :too_complex
}

test "an `after` adds one part, however long it lasts" {
  var deep = nest()
  for _ in 0..999 { deep = deep.after(10_000_000_000) }
  expect deep.draw("919?9") == ".##?#"
  expect deep.after(0) fails :too_complex
}

test "the lists that are held at once grow with a condition's width, and not its depth" {
  var chain = nest(), tree = nest()
  for _ in 0..200 { chain = nest().both(chain).bouts(0) }
  for _ in 0..7 { tree = tree.either(tree) }
  expect [nest(), nest().opposite(), chain, tree].map(each => each.peak_lists()) == [1, 2, 3, 9]
}
