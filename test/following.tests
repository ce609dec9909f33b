// Every listed journey can be made, by following its legs.
import /journeys { Call, Division, Journey, Leg, NoSuchStation, Summary, Time, Timetable, Train }
import ./models/passenger { is_followed }
import ./support/samples { Cut, busy_railways, rounded, stations, summary_of, train }

test "a journey names its trains and where to change" {
  railway = Timetable(stations("ABCD", 5), [
    train("branch", [("C", 25), ("D", 40)]),
    train("main", [("A", 0), ("B", 10), ("C", 20)]),
  ])

  legs: List<Leg> = [
    Leg { train: "main", train_index: 1, from: "A", departs: 0, to: "C", arrives: 20 },
    Leg { train: "branch", train_index: 0, from: "C", departs: 25, to: "D", arrives: 40 },
  ]

  poster = railway.poster("A")
  expect poster.journeys_to("D") == [Journey { departs: 0, arrives: 40, changes: 1, legs }]
  expect poster.journeys_to("E") fails NoSuchStation { name: "E" }
}

test "nobody gets off at a call with no arrival, or boards at one with no departure" {
  calls: List<Call> = [
    Call("A", none, 0),
    Call("B", none, 10),
    Call("C", 20, none),
    Call("D", 30, none),
  ]

  railway = Timetable(stations("ABCD"), [Train { name: "sleeper", calls }])
  expect railway.poster("A").summaries_to("B").is_empty()
  expect railway.poster("B").summaries_to("C") == [Summary { departs: 10, arrives: 20, changes: 0 }]
  expect railway.poster("C").summaries_to("D").is_empty()
}

test "every listed journey can be made, and has its summary" (seed: u64, cuts: List<Cut>) {
  railway = each(busy_railways(seed))
  timetable = railway.timetable()
  for division in [Division.evenly(1), :at(cuts.map(cut => Time(cut)))] {
    poster = timetable.poster("s0", division)
    for station in railway.stations {
      journeys = poster.journeys_to(station.name)
      expect journeys.all(journey => is_followed(railway, "s0", station.name, journey))
      expect poster.summaries_to(station.name) == journeys.map(summary_of)
    }
  }
}

test "every journey of a roughly rounded timetable can be made, unless it's refused" (seed: u64) {
  // Few of these have a way back along a train, so each run tries several.
  for n in 0..20 {
    own_seed = seed +% u64(n)
    plain = rounded(own_seed)
    for railway in [plain, plain.with_walks(own_seed, 4)] {
      railway.each_journey(railway.stations, (origin, destination, journey) => {
        expect is_followed(railway, origin, destination, journey)
      })
    }
  }
}
