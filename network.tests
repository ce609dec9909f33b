import ./samples { stations, tangle, train }

test "a station's departures are in order of time, and leave out trains that end there" {
  network = Network.new(stations("AB"), [
    train("late", [("A", 30), ("B", 50)]),
    train("canceled", []),
    train("cut short", [("A", 0)]),
    train("early", [("A", 0), ("B", 20)]),
    train("returning", [("B", 0), ("A", 20)]),
  ])

  expect network.departures_from(0).map(each => network.train_of(each.stop)) == [3, 0]
  expect network.departures_from(1) == [Departure { time: 0, stop: 5 }]
}

test "every train has its own calls, and is among the departures wherever it can be boarded" (
  seed: u64,
) {
  railway = tangle(seed, 4, 6)
  network = Network.new(railway.stations, railway.trains)
  var id: StopId = 0
  for number, train in railway.trains {
    for at, call in train.calls {
      stop = network.stops[id]
      is_last = at == train.calls.size - 1
      expect network.train_of(id) == number and "s{stop.station}" == call.station
      expect stop.arrives == (call.arrives else no_arrival)
      expect stop.departs == if is_last { end_of_line } else { call.departs else no_departure }
      expect network.departures_from(stop.station).has(Departure { time: stop.departs, stop: id })
        == (call.departs is not none and not is_last)
      id += 1
    }
  }

  expect id == network.stops.size
  for station in 0..4 {
    expect network.departures_from(station).is_sorted_by(each => each.time)
  }
}
