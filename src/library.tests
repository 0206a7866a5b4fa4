fn empty_track(animal: Name) -> Frozen<Track> {
  Frozen.of(Track { animal, rate: 1000, frames: [] })
}

test "a group has room for a thousand animals" {
  var groups = Groups {}
  for number in 0..1000 { groups.add("control", empty_track("m{number}")) }
  expect groups.add("control", empty_track("extra")) fails :group_full
  groups.add("treated", empty_track("extra"))
}

test "there is room for a thousand groups" {
  var groups = Groups {}
  for number in 0..1000 { groups.add("g{number}", empty_track("m1")) }
  expect groups.add("extra", empty_track("m1")) fails :too_many_groups
  groups.add("g0", empty_track("m2"))
}

test "animals are ordered byte by byte" {
  var groups = Groups {}
  for animal in ["m2", "é", "m10", "m1", "M1"] { groups.add("control", empty_track(animal)) }
  expect groups.select("control", none).map(track => track.animal) == ["M1", "m1", "m10", "m2", "é"]
}

test "groups are listed in order of name" {
  var groups = Groups {}
  for name in ["treated", "Sham", "control"] { groups.add(name, empty_track("m1")) }
  expect groups.names() == ["Sham", "control", "treated"]
}
