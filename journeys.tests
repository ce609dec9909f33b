import ./model { Outcome }
import ./samples { stations, tangle, train }

// The times in a tangle are small, so these cuts often fall on a departure.
type Cut = Int where 0 <= it <= 50

fn Poster.outcomes_to(self, destination: Str) -> List<Outcome> {
  @summaries_to(destination).map(summary => {
    Outcome { departs: summary.departs, arrives: summary.arrives, changes: summary.changes }
  })
}

test "an express in a later window beats a slow train in an earlier one" {
  railway = Timetable(stations("ABC"), [
    train("slow", [("A", 0), ("B", 30), ("C", 60)]),
    train("express", [("A", 20), ("C", 50)]),
  ])

  poster = railway.poster("A", :at([10]))
  expect poster.summaries_to("B") == [Summary { departs: 0, arrives: 30, changes: 0 }]
  expect poster.summaries_to("C") == [Summary { departs: 20, arrives: 50, changes: 0 }]
}

test "a train that passes the origin twice is listed at its second departure" {
  railway = Timetable(stations("ABC"), [train("loop", [("A", 0), ("B", 5), ("A", 10), ("C", 15)])])
  poster = railway.poster("A", :evenly(each(1, 2)))
  expect poster.summaries_to("C") == [Summary { departs: 10, arrives: 15, changes: 0 }]
  expect poster.summaries_to("A").is_empty()
}

test "a station with no trains has an empty poster" {
  railway = Timetable(stations("AB"), [])
  expect railway.poster("A").summaries_to("B").is_empty()
}

test "a misspelled station is an error, and not an empty list" {
  railway = Timetable(stations("AB"), [])
  expect railway.poster("a") fails NoSuchStation { name: "a" }
  expect railway.poster("A").summaries_to("b") fails NoSuchStation { name: "b" }
  expect "{NoSuchStation { name: "b" }}" == "there's no station named b"
}

test "a bad timetable is refused" {
  expect Timetable(stations("AA"), []) fails :repeated_station("A")
  expect Timetable(stations("A"), [train("x", [("B", 0)])]) fails :unknown_station(_)
  expect Timetable(stations("AB"), [train("x", [("A", 1), ("B", 0)])]) fails :runs_backward(_)
}

test "it lists what trying every journey finds" (seed: u64, division: Division) {
  sample = tangle(seed, 7, 10)
  railway = Timetable(sample.stations, sample.trains)
  poster = railway.poster("s3", division)
  expected = model.worthwhile(sample, "s3")
  for station in sample.stations {
    expect poster.outcomes_to(station.name) == (expected.get(station.name) else [])
  }
}

test "the lists are identical however the day is divided" (seed: u64, cuts: List<Cut>) {
  sample = tangle(seed, 15, 40)
  railway = Timetable(sample.stations, sample.trains)
  whole = railway.poster("s0", :evenly(1))
  expect railway.poster("s0", :at(cuts.map(cut => Time(cut)))).labels == whole.labels
  for count in [2, 3, 7, 1000] {
    expect railway.poster("s0", :evenly(count)).labels == whole.labels
  }
}
