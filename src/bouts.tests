import ./samples { drawn, verdicts_of }

// A dash is a lost frame, and a ? is one that's tracked but unknown.
fn bouts_of_three(drawing: Str, max_break: Size = 0) -> Text {
  frames = drawing.bytes.map(mark => if mark == '-' { none } else { some(Point { x: 0, y: 0 }) })
  var verdicts = verdicts_of(drawing)
  keep_bouts(edit verdicts, frames, BoutLimits { min_frames: 3, max_break })
  drawn(verdicts)
}

test "a run has to be long enough, even at an end of the track" {
  expect bouts_of_three("##.###.#.####") == "...###...####"
  expect bouts_of_three("###.##") == "###..."
  expect bouts_of_three("") == ""
}

test "unknown frames never complete a bout, but leave it open whether there was one" {
  expect bouts_of_three(".##?##.") == ".?????."
  expect bouts_of_three(".###?#.") == ".###??."
}

test "a run that's too short even with its unknown frames is outside" {
  expect bouts_of_three(".#?.?#") == "..?.?."
}

test "runs are joined across each short break, which counts toward their length" {
  expect bouts_of_three("#.#..#.#.#..#", max_break: 1) == "###..#####..."
  expect bouts_of_three("#..#...##", max_break: 2) == "####....."
}

test "frames before the first run or after the last are no break" {
  expect bouts_of_three(".##.", max_break: 9) == "...."
  expect bouts_of_three(".#..#.", max_break: 9) == ".####."
  expect bouts_of_three("...", max_break: 9) == "..."
}

test "in a sure bout, only a lost frame stays unknown" {
  expect bouts_of_three("#-?.#", max_break: 3) == "#?###"
}

test "a break is unknown if unknown frames could have made it short, or ended it" {
  expect bouts_of_three("###.?###", max_break: 1) == "###??###"
  expect bouts_of_three("###.-..", max_break: 1) == "###??.."
  expect bouts_of_three(".?.?..?", max_break: 1) == ".???..?"
}
