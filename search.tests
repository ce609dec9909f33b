import /test/models/model { Outcome, outcome }
import /test/support/samples { Sample, network_of, stations, tangle, train }
import ./timetable { Call, Train }

// Searches the whole day from the first station as one window.
fn outcomes(railway: Sample, destination: Int) -> List<Outcome> {
  network = network_of(railway.stations, railway.trains)
  window = search_window(network, 0, departures_from(network, 0))
  window.rounds.reversed().filter_map(round => {
    found = try round.found.first_where(one => one.station == destination)
    arrives = network.arrival_times[network.first_slots[destination] + found.arrival]
    outcome(round.departs, arrives, round.changes)
  })
}

test "a change needs the transfer time, and not a second more" {
  trains = [
    train("in", [("A", 0), ("B", 100)]),
    train("just missed", [("B", 159), ("C", 200)]),
    train("just caught", [("B", 160), ("C", 201)]),
    train("next", [("B", 161), ("C", 202)]),
  ]

  expect outcomes(Sample { stations: stations("ABC", 60), trains }, 2) == [outcome(0, 201, 1)]
}

test "staying aboard needs no transfer time" {
  trains = [train("through", [("A", 0), ("B", 10), ("C", 20)])]
  expect outcomes(Sample { stations: stations("ABC", 60), trains }, 2) == [outcome(0, 20, 0)]
}

test "a slow direct train is kept, though a later journey with a change arrives first" {
  trains = [
    train("slow", [("A", 0), ("C", 100)]),
    train("first", [("A", 10), ("B", 20)]),
    train("second", [("B", 30), ("C", 40)]),
  ]

  expect outcomes(Sample { stations: stations("ABC"), trains }, 2)
    == [outcome(0, 100, 0), outcome(10, 40, 1)]
}

test "an overtaken train is dropped" {
  trains = [train("slow", [("A", 0), ("B", 50)]), train("fast", [("A", 10), ("B", 50)])]
  expect outcomes(Sample { stations: stations("AB"), trains }, 1) == [outcome(10, 50, 0)]
}

test "an arrival is remembered for all earlier departures, even if it gains only a second" {
  trains = [
    train("first feeder", [("A", 0), ("B", 5)]),
    train("second feeder", [("A", 10), ("B", 15)]),
    train("last feeder", [("A", 20), ("B", 25), ("C", 41)]),
    train("direct", [("A", 0), ("C", 41)]),
    train("also direct", [("A", 10), ("C", 41)]),
    train("first onward", [("B", 6), ("C", 40)]),
    train("second onward", [("B", 16), ("C", 40)]),
    train("last onward", [("B", 30), ("C", 40)]),
  ]

  expect outcomes(Sample { stations: stations("ABC"), trains }, 2)
    == [outcome(20, 40, 1), outcome(20, 41, 0)]
}

test "the largest times don't overflow" {
  last = 1_000_000_000
  trains = [train("in", [("A", 0), ("B", last)]), train("out", [("B", last), ("C", last)])]
  expect outcomes(Sample { stations: stations("ABC", 0), trains }, 2) == [outcome(0, last, 1)]
  expect outcomes(Sample { stations: stations("ABC", last), trains }, 2).is_empty()
}

test "a search of one window finds what trying every journey finds" (seed: u64) {
  railway = tangle(seed, 7, 10)
  expected = model.worthwhile(railway, "s0")
  for number, station in railway.stations {
    expect outcomes(railway, number) == (expected.get(station.name) else [])
  }
}

test "trains that leave together are one departure, which begins at the first of them" {
  network = network_of(stations("AB"), [
    train("late", [("A", 30), ("B", 50)]),
    train("early", [("A", 0), ("B", 20)]),
    train("also late", [("A", 30), ("B", 40)]),
    Train { name: "closed", calls: [Call("A", none, none), Call("B", 9, none)] },
  ])

  expect departures_from(network, 0)
    == [Leaving { slot: 2, time: 30 }, Leaving { slot: 1, time: 0 }]
  expect departures_from(network, 1).is_empty()
}
