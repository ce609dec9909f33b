// Where journeys get on and off their trains, so that they spend the least time on foot.
import /journeys { Call, Journey, Station }
import /passenger { is_followed }
import /samples { Railway, clock, disrupted, hours, ladder, stations, tangle, train, walk }

const minute = 60

// One train ends at North, and the other crosses the city from there.
fn city() -> Railway {
  names = ["Ashby", "North", "Market", "South", "Seaton"]
  Railway {
    stations: names.map(name => Station { name, transfer_time: 3 * minute }),
    trains: [
      train("up", [("Ashby", clock(8, 0)), ("North", clock(8, 30))]),
      train("link", [
        ("North", clock(8, 52)),
        ("Market", clock(8, 55)),
        ("South", clock(8, 58)),
        ("Seaton", clock(9, 30)),
      ]),
    ],
    walks: [
      walk("North", "Market", 8 * minute),
      walk("Market", "North", 8 * minute),
      walk("Market", "South", 7 * minute),
      walk("South", "Market", 7 * minute),
    ],
  }
}

fn Railway.with_up_to_market(take self, time: Int) -> Railway {
  @trains[0].calls.push(Call("Market", time, none))
  self
}

fn Railway.with_link_from(take self, station: Str) -> Railway {
  while @trains[1].calls[0].station != station { _ = @trains[1].calls.remove(0) }
  self
}

// Describes each leg of the one journey that's listed.
fn Railway.legs(self, origin: Str, destination: Str) -> List<Text> {
  timetable = @timetable()
  poster = timetable.poster(origin)
  journeys = poster.journeys_to(destination)
  expect journeys.size == 1
  expect is_followed(self, origin, destination, journeys[0])
  journeys[0].legs.map(leg => {
    "{leg.train} {leg.from} {hours(leg.departs)} to {leg.to} {hours(leg.arrives)}"
  })
}

test "a passenger changes where their two trains meet" {
  expect city().legs("Ashby", "Seaton")
    == ["up Ashby 08:00 to North 08:30", "link North 08:52 to Seaton 09:30"]
}

test "a passenger boards at the nearer station" {
  expect city().with_link_from("Market").legs("Ashby", "Seaton") == [
    "up Ashby 08:00 to North 08:30",
    "walk North 08:30 to Market 08:38",
    "link Market 08:55 to Seaton 09:30",
  ]
}

test "a passenger stays aboard for a shorter walk" {
  expect city().with_up_to_market(clock(8, 40)).with_link_from("South").legs("Ashby", "Seaton") == [
    "up Ashby 08:00 to Market 08:40",
    "walk Market 08:40 to South 08:47",
    "link South 08:58 to Seaton 09:30",
  ]
}

test "a passenger stays aboard for no walk at all" {
  expect city().with_up_to_market(clock(8, 40)).with_link_from("Market").legs("Ashby", "Seaton")
    == ["up Ashby 08:00 to Market 08:40", "link Market 08:55 to Seaton 09:30"]
}

test "the walks that the trains require stay" {
  expect city().with_link_from("South").legs("Ashby", "Seaton") == [
    "up Ashby 08:00 to North 08:30",
    "walk North 08:30 to Market 08:38",
    "walk Market 08:38 to South 08:45",
    "link South 08:58 to Seaton 09:30",
  ]
}

test "a last walk stays only if it gets the passenger there sooner" {
  expect city().with_up_to_market(clock(8, 38)).legs("Ashby", "Market")
    == ["up Ashby 08:00 to Market 08:38"]
  expect city().with_up_to_market(clock(8, 39)).legs("Ashby", "Market")
    == ["up Ashby 08:00 to North 08:30", "walk North 08:30 to Market 08:38"]
}

test "every change is spared its walk" {
  var railway = city()
  for name in ["Pier", "Quay"] {
    railway.stations.push(Station { name, transfer_time: 3 * minute })
  }

  railway.walks.push(walk("Seaton", "Pier", 5 * minute))
  railway.trains[1].calls.push(Call("Pier", clock(9, 45), none))
  railway.trains.push(train("boat", [("Pier", clock(10, 0)), ("Quay", clock(10, 30))]))
  expect railway.legs("Ashby", "Quay") == [
    "up Ashby 08:00 to North 08:30",
    "link North 08:52 to Pier 09:45",
    "boat Pier 10:00 to Quay 10:30",
  ]
}

fn trains_of(journey: Journey) -> List<Int> {
  journey.legs.filter(leg => not leg.is_walk()).map(leg => Int(leg.train_index))
}

// The checksum was taken before any walk was spared.
test "the lists keep their journeys, with the same times, changes and trains" {
  var checksum = 0
  for n in 0..40 {
    seed = u64(n)
    for railway in [tangle(seed, 15, 40), disrupted(seed), ladder(seed, 30)] {
      timetable = railway.with_walks(seed, 20).timetable()
      poster = timetable.poster("s0")
      for station in railway.stations {
        for journey in poster.journeys_to(station.name) {
          times: List<Int> = [journey.departs, journey.arrives, journey.changes]
          for number in times + trains_of(journey) { checksum = checksum *% 31 +% number }
        }
      }
    }
  }

  expect checksum == 8248533162442487535
}
