fn label(departs: i32, arrives: i32, changes: u32) -> Label {
  Label { departs, arrives, changes, boarded_at: 0, boarding: 0 }
}

// Each list is one window's journeys to the only station.
fn stitched(windows: [List<Label>]) -> List<Label> {
  stitch(windows.map(labels => Groups.of(1, labels.map(_ => u32(0)), at => labels[at])), 1)[0]
}

test "a journey is dropped if a later window does as well" {
  beaten = each(label(5, 50, 1), label(5, 51, 1), label(5, 50, 2))
  expect stitched([[label(10, 50, 1)], [beaten]]) == [label(10, 50, 1)]
}

test "a journey is kept if it arrives sooner or has fewer changes" {
  better = each(label(5, 49, 9), label(5, 99, 0))
  expect stitched([[label(10, 50, 1)], [better]]) == [better, label(10, 50, 1)]
}

test "a journey can be beaten from several windows away" {
  expect stitched([[label(30, 90, 0)], [label(20, 40, 2)], [], [label(10, 95, 1)]])
    == [label(20, 40, 2), label(30, 90, 0)]
}
