// Walks between stations: which are refused, how long they take, and what they do to the lists.
// least_walking.tests has the choice of where to walk.
import /journeys { Division, Journey, Leg, NoSuchStation, Seconds, Station, Timetable }
import ./models/model
import ./support/samples { Sample, clock, minute, refusal, stations, tangle, termini, train, walk }

// The most that a time can be.
const limit = 1_000_000_000

fn Sample.time_on_foot(self, origin: Str, destination: Str) -> Seconds? {
  timetable = @timetable()
  timetable.poster(origin).time_on_foot(destination)
}

// Going through Market is quicker than the direct walk.
fn with_market() -> Sample {
  var railway = termini()
  railway.walks.extend([walk("North", "Market", 4 * minute), walk("Market", "South", 4 * minute)])
  railway
}

test "a bad walk is refused for its first fault, and only after the trains" {
  (second, words) = each(
    (walk("North", "Z", 0), "walk from North to Z (index 1) uses Z, which isn't a station"),
    (walk("Y", "Z", 0), "walk from Y to Z (index 1) uses Y, which isn't a station"),
    (walk("North", "North", 0), "walk from North to North (index 1) goes nowhere"),
    (walk("North", "South", 0), "walk from North to South (index 1) takes no time"),
    (walk("North", "South", 5 * 60), "walk from North to South (index 1) is given twice"),
  )

  var sample = termini()
  sample.walks.push(second)
  expect refusal(sample.stations, sample.trains, sample.walks) == words
  sample.trains[0] = train("up", [("Ashby", clock(8, 0)), ("North", clock(7, 50))])
  expect refusal(sample.stations, sample.trains, sample.walks)
    == "train up (index 0) goes back in time at North"
}

test "the way back is a walk of its own" {
  sample = termini()
  walks = sample.walks + [walk("South", "North", 5 * 60)]
  expect refusal(sample.stations, sample.trains, walks) is none
}

test "the time on foot is that of the quickest series of walks" {
  expect termini().time_on_foot("North", "South") == 10 * minute
  expect with_market().time_on_foot("North", "South") == 8 * minute
}

test "there's no time on foot against a walk's direction, past its end, or to the origin" {
  (origin, destination) = each(("South", "North"), ("North", "Seaton"), ("North", "North"))
  expect termini().time_on_foot(origin, destination) is none
  expect Sample { ..termini(), walks: [] }.time_on_foot(origin, destination) is none
  expect termini().time_on_foot(origin, "Z") fails NoSuchStation { name: "Z" }
}

test "there's no time on foot beyond the longest time" {
  walks = [walk("A", "B", limit - 1), walk("B", "C", 1), walk("C", "D", 1), walk("B", "A", limit)]
  railway = Sample { stations: stations("ABCD"), trains: [], walks }
  expect railway.time_on_foot("A", "C") == limit
  expect railway.time_on_foot("A", "D") is none
}

test "the times on foot are those from trying every series of walks" (seed: u64) {
  railway = tangle(seed, 7, 0).with_walks(seed, 20)
  timetable = railway.timetable()
  for origin in railway.stations {
    poster = timetable.poster(origin.name)
    for station in railway.stations {
      expect poster.time_on_foot(station.name)
        == model.time_on_foot(railway, origin.name, station.name)
    }
  }
}

test "a walk between trains needs the transfer time where it ends, and not a second more" {
  var railway = termini()
  expect railway.only_journey("Ashby", "Seaton") == [
    "up Ashby 08:00 to North 08:30",
    "walk North 08:30 to South 08:40",
    "coast South 08:43 to Seaton 09:30",
  ]
  railway.walks[0].time += 1
  expect railway.only_journey("Ashby", "Seaton") == [
    "up Ashby 08:00 to North 08:30",
    "walk North 08:30 to South 08:40",
    "late coast South 09:13 to Seaton 10:00",
  ]
}

test "a walk goes one way" {
  railway = Sample { ..termini(), walks: [walk("South", "North", 10 * minute)] }
  expect railway.listed("Ashby", "Seaton").is_empty()
}

test "a journey that ends on foot arrives when the walking ends" {
  expect termini().only_journey("Ashby", "South")
    == ["up Ashby 08:00 to North 08:30", "walk North 08:30 to South 08:40"]
}

test "walks follow one another with no wait" {
  expect with_market().only_journey("Ashby", "Market")
    == ["up Ashby 08:00 to North 08:30", "walk North 08:30 to Market 08:34"]
  expect with_market().only_journey("Ashby", "Seaton") == [
    "up Ashby 08:00 to North 08:30",
    "walk North 08:30 to Market 08:34",
    "walk Market 08:34 to South 08:38",
    "coast South 08:43 to Seaton 09:30",
  ]
}

test "a walk isn't a change, but the train after it is" {
  var railway = termini()
  railway.trains.push(train("through", [("Ashby", clock(8, 0)), ("Seaton", clock(9, 45))]))
  expect railway.listed("Ashby", "Seaton") == [
    [
      "up Ashby 08:00 to North 08:30",
      "walk North 08:30 to South 08:40",
      "coast South 08:43 to Seaton 09:30",
    ],
    ["through Ashby 08:00 to Seaton 09:45"],
  ]
}

fn from_north() -> List<List<Text>> {
  [
    ["walk North 08:30 to South 08:40", "coast South 08:43 to Seaton 09:30"],
    ["walk North 09:00 to South 09:10", "late coast South 09:13 to Seaton 10:00"],
  ]
}

test "a journey that begins on foot sets out as late as it can" {
  expect termini().listed("North", "Seaton") == from_north()
  expect with_market().listed("North", "Seaton") == [
    [
      "walk North 08:32 to Market 08:36",
      "walk Market 08:36 to South 08:40",
      "coast South 08:43 to Seaton 09:30",
    ],
    [
      "walk North 09:02 to Market 09:06",
      "walk Market 09:06 to South 09:10",
      "late coast South 09:13 to Seaton 10:00",
    ],
  ]

  expect with_market().listed("Market", "Seaton") == [
    ["walk Market 08:36 to South 08:40", "coast South 08:43 to Seaton 09:30"],
    ["walk Market 09:06 to South 09:10", "late coast South 09:13 to Seaton 10:00"],
  ]
}

test "walking alone is never listed" { expect with_market().listed("North", "South").is_empty() }

test "walking all the way drops every journey that takes as long or longer" {
  var railway = termini()
  railway.trains.push(train("as long", [("North", clock(12, 0)), ("South", clock(12, 10))]))
  railway.trains.push(train("quicker", [("North", clock(13, 0)), ("South", clock(13, 9))]))
  expect railway.time_on_foot("North", "South") == 10 * minute
  expect railway.only_journey("North", "South") == ["quicker North 13:00 to South 13:09"]
}

test "a station with trains all day has an empty list, if walking is as quick" {
  trains =
    List.filled_by(17, n => train("hourly", [("A", clock(6 + n, 0)), ("B", clock(6 + n, 10))]))
  railway = Sample {
    stations: stations("AB", 3 * minute),
    trains,
    walks: [walk("A", "B", 10 * minute)],
  }

  expect railway.listed("A", "B").is_empty()
  expect railway.time_on_foot("A", "B") == 10 * minute
}

test "less time on foot doesn't save a through train, so that needs a poster with no walks" {
  names = ["Ashby", "Market", "Pier", "Seaton"]
  railway = Sample {
    stations: names.map(name => Station { name, transfer_time: 3 * minute }),
    trains: [
      train("through", [("Ashby", clock(8, 0)), ("Seaton", clock(9, 30))]),
      train("fast", [("Market", clock(8, 23)), ("Pier", clock(9, 9))]),
    ],
    walks: [walk("Ashby", "Market", 20 * minute), walk("Pier", "Seaton", 20 * minute)],
  }

  expect railway.only_journey("Ashby", "Seaton") == [
    "walk Ashby 08:00 to Market 08:20",
    "fast Market 08:23 to Pier 09:09",
    "walk Pier 09:09 to Seaton 09:29",
  ]
  expect Sample { ..railway, walks: [] }.only_journey("Ashby", "Seaton")
    == ["through Ashby 08:00 to Seaton 09:30"]
}

test "walks join up to replace a connecting train, unless they arrive later" {
  var railway = Sample {
    stations: stations("ABCD", 3 * minute),
    trains: [
      train("main", [("A", clock(8, 0)), ("B", clock(9, 0))]),
      train("branch", [("B", clock(9, 10)), ("D", clock(9, 40))]),
    ],
    walks: [walk("B", "C", 20 * minute), walk("C", "D", 20 * minute)],
  }

  expect railway.only_journey("A", "D")
    == ["main A 08:00 to B 09:00", "walk B 09:00 to C 09:20", "walk C 09:20 to D 09:40"]
  railway.walks[1].time = 21 * minute
  expect railway.listed("A", "D") == [
    ["main A 08:00 to B 09:00", "branch B 09:10 to D 09:40"],
    ["main A 08:00 to B 09:00", "walk B 09:00 to C 09:20", "walk C 09:20 to D 09:41"],
  ]
}

test "a passenger walks back up the line only for a train that they can't board at the origin" {
  var railway = Sample {
    stations: stations("ABC", 3 * minute),
    trains: [train("express", [("B", clock(8, 10)), ("A", clock(8, 15)), ("C", clock(9, 0))])],
    walks: [walk("A", "B", 5 * minute)],
  }

  expect railway.only_journey("A", "C") == ["express A 08:15 to C 09:00"]
  railway.trains[0].calls[1].departs = none
  expect railway.only_journey("A", "C") == ["walk A 08:02 to B 08:07", "express B 08:10 to C 09:00"]
}

test "setting out on foot competes with a train from the origin" {
  division = each(Division.evenly(1), :at([clock(8, 30), clock(8, 31), clock(8, 43)]))
  var railway = termini()
  railway.trains.push(train("slow", [("North", clock(8, 29)), ("Seaton", clock(9, 30))]))
  expect railway.listed("North", "Seaton", division) == from_north()
  railway.trains[3] = train("slow", [("North", clock(8, 31)), ("Seaton", clock(9, 30))])
  expect railway.listed("North", "Seaton", division)
    == [["slow North 08:31 to Seaton 09:30"], from_north()[1]]
}

test "a journey that would depart before time 0 doesn't count" {
  var railway = termini()
  railway.trains.push(train("night", [("South", clock(0, 12)), ("Seaton", clock(1, 0))]))
  expect railway.listed("North", "Seaton") == from_north()
  railway.trains[3] = train("night", [("South", clock(0, 13)), ("Seaton", clock(1, 0))])
  expect railway.listed("North", "Seaton")
    == [["walk North 00:00 to South 00:10", "night South 00:13 to Seaton 01:00"]] + from_north()
}

test "a train isn't listed for passing through, on a way that's all on foot" {
  trains = [train("passing", [("X", 0), ("B", 100), ("Y", 200)])]
  walks = [walk("A", "B", 10), walk("B", "C", 10)]
  railway = Sample { stations: stations("ABCXY"), trains, walks }
  expect railway.listed("A", each("B", "C")).is_empty()
}

test "a journey that would arrive after the latest time doesn't count" {
  trains = [train("last", [("A", 0), ("B", limit - 1)])]
  walks = [walk("B", "C", 1), walk("C", "D", 1), walk("B", "E", limit)]
  railway = Sample { stations: stations("ABCDE", limit), trains, walks }
  expect railway.listed("A", "C").size == 1
  expect railway.listed("A", each("D", "E")).is_empty()
}

test "a train that's named walk is still a train" {
  trains = [train("walk", [("A", 0), ("B", 10)])]
  timetable = Sample { stations: stations("ABC"), trains, walks: [walk("B", "C", 5)] }.timetable()
  poster = timetable.poster("A")
  expect poster.journeys_to("C")[0].legs.map(leg => (leg.train, leg.is_walk()))
    == [("walk", false), ("walk", true)]
}

// This stops compiling if walks ever add a field to one of these types.
test "a program with no walks can still take a journey apart" {
  timetable = Timetable(stations("AB"), [train("up", [("A", 0), ("B", 10)])])
  poster = timetable.poster("A")
  Journey { departs: _, arrives: _, changes: _, legs } = poster.journeys_to("B")[0]
  Leg { train: name, train_index, from, departs, to, arrives } = legs[0]
  expect (name, train_index, from, departs, to, arrives) == ("up", 0, "A", 0, "B", 10)
}
