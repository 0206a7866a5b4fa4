test "releasing a handle makes room for another, with a new number" {
  var handles = Handles.new()
  still = condition.still(1000)
  for number in 1..=10_000 { expect handles.add(still) == number }
  expect handles.add(still) fails :too_many_handles

  handles.release(10_000)
  expect handles.add(still) == 10_001
  expect handles.get(10_000) fails :no_such_handle
}
