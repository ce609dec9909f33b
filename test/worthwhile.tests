// A list has exactly the worthwhile journeys. Those that walking drops are in walks.tests.
import /journeys { Division, Station, Summary, Timetable }
import ./models/model { outcome }
import ./support/samples { Sample, clock, minute, stations, tangle, train }

test "a train that passes the origin twice is listed at its second departure" {
  railway = Timetable(stations("ABC"), [train("loop", [("A", 0), ("B", 5), ("A", 10), ("C", 15)])])
  poster = railway.poster("A", :evenly(each(1, 2)))
  expect poster.summaries_to("C") == [Summary { departs: 10, arrives: 15, changes: 0 }]
  expect poster.summaries_to("A").is_empty()
}

test "a station with no trains has an empty poster" {
  railway = Timetable(stations("AB"), [])
  expect railway.poster("A").summaries_to("B").is_empty()
}

test "a journey can have hundreds of changes" {
  count = 300
  railway = Timetable(
    List.filled_by(count + 1, n => Station { name: "{n}", transfer_time: 1 }),
    List.filled_by(count, n => train("hop", [("{n}", 2 * n), ("{n + 1}", 2 * n + 1)])),
  )

  poster = railway.poster("0")
  expect poster.summaries_to("300") == [Summary { departs: 0, arrives: 599, changes: 299 }]
  expect poster.journeys_to("300")[0].legs.map(leg => leg.train_index)
    == List.filled_by(count, n => n)
}

test "a train after midnight connects only if its times run on past 24:00" {
  late = train("late", [("A", clock(23, 0)), ("B", clock(23, 55))])
  last = train("last", [("B", clock(24, 10)), ("C", clock(24, 40))])
  var railway = Sample { stations: stations("ABC", 3 * minute), trains: [late, last] }
  expect railway.only_journey("A", "C") == ["late A 23:00 to B 23:55", "last B 24:10 to C 24:40"]
  railway.trains[1] = train("last", [("B", clock(0, 10)), ("C", clock(0, 40))])
  expect railway.listed("A", "C").is_empty()
}

test "a sleeper is dropped for a train the next morning that arrives no later" {
  sleeper = train("sleeper", [("A", clock(23, 0)), ("B", clock(33, 0))])
  express = train("express", [("A", clock(29, 0)), ("B", clock(33, 0))])
  var railway = Sample { stations: stations("AB", 3 * minute), trains: [sleeper, express] }
  expect railway.only_journey("A", "B") == ["express A 29:00 to B 33:00"]
  railway.trains[1] = train("express", [("A", clock(29, 0)), ("B", clock(33, 1))])
  expect railway.listed("A", "B")
    == [["sleeper A 23:00 to B 33:00"], ["express A 29:00 to B 33:01"]]
}

test "the lists are those from trying every journey, with walks and without" (
  seed: u64,
  division: Division?,
) {
  for railway in [tangle(seed, 7, 10), tangle(seed, 7, 8).with_walks(seed, 10)] {
    timetable = railway.timetable()
    for origin in railway.stations {
      poster = timetable.poster(origin.name, division)
      expected = model.worthwhile(railway, origin.name)
      for station in railway.stations {
        expect poster.summaries_to(station.name)
            .map(one => { outcome(one.departs, one.arrives, one.changes) })
          == (expected.get(station.name) else [])
      }
    }
  }
}
