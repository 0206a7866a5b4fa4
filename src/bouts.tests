import ./samples { drawn, verdicts_of }

fn bouts_of_three(drawing: Str) -> Text {
  var verdicts = verdicts_of(drawing)
  keep_bouts(edit verdicts, 3)
  drawn(verdicts)
}

test "a run has to be long enough, even at an end of the track" {
  expect bouts_of_three("##.###.#.####") == "...###...####"
  expect bouts_of_three("###.##") == "###..."
  expect bouts_of_three("") == ""
}

test "unknown frames never complete a bout, but leave it open whether there was one" {
  expect bouts_of_three(".##?##.") == ".?????."
  expect bouts_of_three(".###?#.") == ".###??."
}

test "a run that's too short even with its unknown frames is outside" {
  expect bouts_of_three(".#?.?#") == "..?.?."
}
