const times = [50, 40, 30, 20, 10]

test "even windows differ in size by at most one" {
  expect bounds(times, :evenly(1)) == [0, 5]
  expect bounds(times, :evenly(2)) == [0, 2, 5]
  expect bounds(times, :evenly(3)) == [0, 1, 3, 5]
}

test "there are never more windows than departure times" {
  expect bounds(times, :evenly(Int.max_value())) == [0, 1, 2, 3, 4, 5]
  expect bounds([], :evenly(3)) == [0]
}

test "a departure at a cut is in the later window" {
  expect bounds(times, :at([40])) == [0, 2, 5]
  expect bounds(times, :at([41])) == [0, 1, 5]
}

test "cuts may be unsorted, repeated or outside the day" {
  expect bounds(times, :at([20, 99, 45, 0, 20])) == [0, 1, 4, 5]
  expect bounds(times, :at([])) == [0, 5]
}

test "by default there are four windows, and the latest is the largest" {
  expect bounds(List.filled_by(16, n => 99 - n), none) == [0, 7, 10, 13, 16]
  expect bounds([10], none) == [0, 1]
  expect bounds([], none) == [0]
}
