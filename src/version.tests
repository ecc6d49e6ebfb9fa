test "a version covers another if it has as many of each desk's events" {
  expect covers([2, 1], each([2, 1], [0, 1]))
  expect not covers([2, 1], [1, 2])
}

test "versions are combined desk by desk, and a missing count is zero" {
  var either: Version = [2, 1], both: Version = [2, 1]
  include(edit either, [1, 3, 4])
  keep_common(edit both, [1, 3, 4])
  expect either == [2, 3, 4] and both == [1, 1]
}
