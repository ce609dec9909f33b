// The lists are identical however the day is divided. journeys.tests checks that it is divided.
import /journeys { Division, Summary, Time, Timetable }
import ./support/samples { Cut, busy_railways, stations, train }

test "an express in a later window beats a slow train in an earlier one" {
  railway = Timetable(stations("ABC"), [
    train("slow", [("A", 0), ("B", 30), ("C", 60)]),
    train("express", [("A", 20), ("C", 50)]),
  ])

  poster = railway.poster("A", :at([10]))
  expect poster.summaries_to("B") == [Summary { departs: 0, arrives: 30, changes: 0 }]
  expect poster.summaries_to("C") == [Summary { departs: 20, arrives: 50, changes: 0 }]
}

test "the lists are identical however the day is divided" (seed: u64, cuts: List<Cut>) {
  railway = each(busy_railways(seed))
  timetable = railway.timetable()
  whole = timetable.poster("s0", :evenly(1))
  divisions: List<Division> = [
    :at(cuts.map(cut => Time(cut))),
    :evenly(2),
    :evenly(3),
    :evenly(7),
    :evenly(1000),
  ]
  for division in divisions {
    divided = timetable.poster("s0", division)
    for station in railway.stations {
      expect divided.journeys_to(station.name) == whole.journeys_to(station.name)
      expect divided.summaries_to(station.name) == whole.summaries_to(station.name)
    }
  }
}
