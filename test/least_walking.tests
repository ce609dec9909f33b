// A journey gets on and off its trains where it spends the least time on foot, and keeps its times,
// changes and trains.
import /journeys { Call, Journey, Station }
import ./models/model { outcome }
import ./models/passenger { is_followed }
import ./support/samples {
  Sample, branches, clock, crossings, disrupted, ladder, loops, minute, rounded, stations, tangle,
  train, walk,
}

// One train ends at North, and the other crosses the city from there.
fn city() -> Sample {
  names = ["Ashby", "North", "Market", "South", "Seaton"]
  Sample {
    stations: names.map(name => Station { name, transfer_time: 3 * minute }),
    trains: [
      train("up", [("Ashby", clock(8, 0)), ("North", clock(8, 30))]),
      train("link", [
        ("North", clock(8, 52)),
        ("Market", clock(8, 55)),
        ("South", clock(8, 58)),
        ("Seaton", clock(9, 30)),
      ]),
    ],
    walks: [
      walk("North", "Market", 8 * minute),
      walk("Market", "North", 8 * minute),
      walk("Market", "South", 7 * minute),
      walk("South", "Market", 7 * minute),
    ],
  }
}

fn Sample.with_up_to_market(take self, time: Int) -> Sample {
  @trains[0].calls.push(Call("Market", time, none))
  self
}

fn Sample.with_link_from(take self, station: Str) -> Sample {
  while @trains[1].calls[0].station != station { _ = @trains[1].calls.remove(0) }
  self
}

test "a passenger changes where their two trains meet" {
  expect city().only_journey("Ashby", "Seaton")
    == ["up Ashby 08:00 to North 08:30", "link North 08:52 to Seaton 09:30"]
}

test "a passenger boards at the nearer station" {
  expect city().with_link_from("Market").only_journey("Ashby", "Seaton") == [
    "up Ashby 08:00 to North 08:30",
    "walk North 08:30 to Market 08:38",
    "link Market 08:55 to Seaton 09:30",
  ]
}

test "a passenger stays aboard for a shorter walk" {
  expect city()
      .with_up_to_market(clock(8, 40))
      .with_link_from("South")
      .only_journey("Ashby", "Seaton")
    == [
      "up Ashby 08:00 to Market 08:40",
      "walk Market 08:40 to South 08:47",
      "link South 08:58 to Seaton 09:30",
    ]
}

test "a passenger stays aboard for no walk at all" {
  expect city()
      .with_up_to_market(clock(8, 40))
      .with_link_from("Market")
      .only_journey("Ashby", "Seaton")
    == ["up Ashby 08:00 to Market 08:40", "link Market 08:55 to Seaton 09:30"]
}

test "the walks that the trains require stay" {
  expect city().with_link_from("South").only_journey("Ashby", "Seaton") == [
    "up Ashby 08:00 to North 08:30",
    "walk North 08:30 to Market 08:38",
    "walk Market 08:38 to South 08:45",
    "link South 08:58 to Seaton 09:30",
  ]
}

test "a last walk stays only if it gets the passenger there sooner" {
  expect city().with_up_to_market(clock(8, 38)).only_journey("Ashby", "Market")
    == ["up Ashby 08:00 to Market 08:38"]
  expect city().with_up_to_market(clock(8, 39)).only_journey("Ashby", "Market")
    == ["up Ashby 08:00 to North 08:30", "walk North 08:30 to Market 08:38"]
}

test "every change is spared its walk" {
  var railway = city()
  for name in ["Pier", "Quay"] {
    railway.stations.push(Station { name, transfer_time: 3 * minute })
  }

  railway.walks.push(walk("Seaton", "Pier", 5 * minute))
  railway.trains[1].calls.push(Call("Pier", clock(9, 45), none))
  railway.trains.push(train("boat", [("Pier", clock(10, 0)), ("Quay", clock(10, 30))]))
  expect railway.only_journey("Ashby", "Quay") == [
    "up Ashby 08:00 to North 08:30",
    "link North 08:52 to Pier 09:45",
    "boat Pier 10:00 to Quay 10:30",
  ]
}

test "a first walk stays only if it lets the passenger set out later" {
  var railway = Sample {
    stations: stations("ABC", minute),
    trains: [train("down", [("B", clock(8, 10)), ("D", clock(8, 11)), ("C", clock(9, 0))])],
    walks: [walk("A", "B", 9 * minute), walk("A", "D", 5 * minute)],
  }

  railway.stations.push(Station { name: "D", transfer_time: 6 * minute })
  expect railway.only_journey("A", "C") == ["walk A 08:00 to D 08:05", "down D 08:11 to C 09:00"]
  railway.stations[3].transfer_time += 1
  expect railway.only_journey("A", "C") == ["walk A 08:00 to B 08:09", "down B 08:10 to C 09:00"]
}

test "a walk stays if the change that would spare it can't be made" {
  var railway = city()
  railway.stations[1].transfer_time = 22 * minute
  expect railway.only_journey("Ashby", "Seaton").size == 2

  if each(true, false) {
    railway.stations[1].transfer_time += 1
  } else {
    railway.trains[1].calls[0].departs = none
  }

  expect railway.only_journey("Ashby", "Seaton")[1..]
    == ["walk North 08:30 to Market 08:38", "link Market 08:55 to Seaton 09:30"]
}

// The first two trains meet at B, but the second has then passed D, where it meets the third.
test "a short walk at one change spares a long one at the next" {
  railway = Sample {
    stations: stations("ABCDEFG"),
    trains: [
      train("first", [("A", clock(8, 0)), ("B", clock(8, 10))]),
      train("second", [
        ("C", clock(8, 20)),
        ("D", clock(8, 30)),
        ("B", clock(8, 40)),
        ("E", clock(8, 50)),
      ]),
      train("third", [("D", clock(9, 0)), ("F", clock(9, 10)), ("G", clock(9, 20))]),
    ],
    walks: [walk("B", "C", 2 * minute), walk("E", "F", 9 * minute)],
  }

  expect railway.only_journey("A", "G") == [
    "first A 08:00 to B 08:10",
    "walk B 08:10 to C 08:12",
    "second C 08:20 to D 08:30",
    "third D 09:00 to G 09:20",
  ]
}

test "a journey with no walk keeps its change, though its trains meet twice" {
  var railway = city().with_up_to_market(clock(8, 33))
  railway.walks = [walk("North", "Market", 40 * minute)]
  railway.trains[1] =
    train("link", [("Market", clock(8, 52)), ("North", clock(8, 55)), ("Seaton", clock(9, 30))])
  expect railway.only_journey("Ashby", "Seaton")
    == ["up Ashby 08:00 to North 08:30", "link North 08:55 to Seaton 09:30"]
}

test "a journey with no walk changes where it would if there were no walks" (seed: u64) {
  var railway = each(tangle(seed, 8, 20), disrupted(seed))
  railway.stations.extend(stations("XY"))
  plain = railway.timetable()
  walkable = Sample { ..railway, walks: [walk("X", "Y", 1)] }.timetable()
  (expected, poster) = (plain.poster("s0"), walkable.poster("s0"))
  for station in railway.stations {
    expect poster.journeys_to(station.name) == expected.journeys_to(station.name)
  }
}

test "the time on foot is the least from trying every place to get on and off" (seed: u64) {
  plain = each(tangle(seed, 7, 8), disrupted(seed), rounded(seed), crossings(seed), branches(seed))
  expect_least_walking(plain.with_walks(seed, 14))
}

test "the time on foot is the least on trains that run all day" (seed: u64) {
  expect_least_walking(loops(seed).with_walks(seed, 8))
}

fn expect_least_walking(railway: Sample) {
  railway.each_journey(railway.stations.first_items(6), (origin, destination, journey) => {
    times = outcome(journey.departs, journey.arrives, journey.changes)
    expect is_followed(railway, origin, destination, journey)
    expect model.least_on_foot(railway, origin, destination, times, trains_of(journey))
      == journey.legs.filter(leg => leg.is_walk()).sum(leg => leg.arrives - leg.departs)
  })
}

fn trains_of(journey: Journey) -> List<Int> {
  journey.legs.filter(leg => not leg.is_walk()).map(leg => Int(leg.train_index))
}

// The checksum is of the journeys as the search finds them, which is without sparing.stet.
test "sparing walks changes no journey's times, changes or trains" {
  var checksum = 0
  for n in 0..40 {
    seed = u64(n)
    for railway in [tangle(seed, 15, 40), disrupted(seed), ladder(seed, 30)] {
      timetable = railway.with_walks(seed, 20).timetable()
      poster = timetable.poster("s0")
      for station in railway.stations {
        for journey in poster.journeys_to(station.name) {
          times: List<Int> = [journey.departs, journey.arrives, journey.changes]
          for number in times + trains_of(journey) { checksum = checksum *% 31 +% number }
        }
      }
    }
  }

  expect checksum == 8248533162442487535
}
