import ./samples { stations, tangle, train }

test "a station's departures are in order of time, and leave out trains that end there" {
  network = Network.new(stations("AB"), [
    train("late", [("A", 30), ("B", 50)]),
    train("canceled", []),
    train("cut short", [("A", 0)]),
    train("early", [("A", 0), ("B", 20)]),
    train("returning", [("B", 0), ("A", 20)]),
  ])

  expect network.departures_from(0).map(each => network.train_of(each.stop)) == [3, 0]
  expect network.departures_from(1) == [Departure { time: 0, stop: 5 }]
}

test "every call has its own arrival, departure and connections" (seed: u64) {
  railway = tangle(seed, 4, 6)
  network = Network.new(railway.stations, railway.trains)
  var id: StopId = 0
  for number, train in railway.trains {
    for at, call in train.calls {
      stop = network.stops[id]
      is_last = at == train.calls.size - 1
      expect network.train_of(id) == number and "s{stop.station}" == call.station
      expect stop.arrives == (call.arrives else no_arrival)
      departures = network.departures_from(stop.station)
      if not is_last and call.departs is some(time) {
        expect departures[stop.departure] == Departure { time: i32(time), stop: id }
      } else {
        expect stop.departure == if is_last { end_of_line } else { no_departure }
        expect departures.all(departure => departure.stop != id)
      }

      if call.arrives is some(time) {
        ready = time + railway.transfer_time(call.station)
        expect departures[stop.first_connection..] == departures.filter(each => each.time >= ready)
      }

      id += 1
    }
  }

  expect id == network.stops.size
  for station in 0..4 {
    expect network.departures_from(station).is_sorted_by(each => each.time)
  }
}
