import ./samples { stations, tangle, train }

// Returns the trains of each route, as their positions in the caller's list.
fn Network.trains_by_route(self) -> List<List<u32>> {
  @routes.map(route => @trip_trains[route.first_trip..][..route.trip_count].list())
}

test "trains with the same calls share a route, unless one overtakes" {
  network = Network.new(stations("AB"), [
    train("late", [("A", 30), ("B", 50)]),
    train("early", [("A", 0), ("B", 20)]),
    train("overtaking", [("A", 5), ("B", 15)]),
    train("returning", [("B", 0), ("A", 20)]),
    train("cut short", [("A", 0)]),
  ])

  expect network.trains_by_route() == [[1, 0], [2], [3]]
  expect network.boarding_stops_at(1) == [Stop { route: 2, position: 0 }]
}

test "every train is in one route, with its own calls" (seed: u64) {
  railway = tangle(seed, 4, 6)
  network = Network.new(railway.stations, railway.trains)
  expect network.trip_trains.sorted() == List.filled_by(railway.trains.size, n => u32(n))

  for number, trains in network.trains_by_route() {
    route = network.routes[number]
    for trip, train in trains {
      calls = railway.trains[train].calls
      expect network.stations_of(route).map(n => "s{n}") == calls.map(call => call.station)
      for position, call in calls {
        expect network.arrivals_of(route, trip)[position] == (call.arrives else no_arrival)
        time = network.departures_at(route, position)[trip]
        expect time == (call.departs else no_departure)
        expect network.boarding(route.departure_id(position, trip))
          == Boarding { train, station: network.stations_of(route)[position], time }
      }
    }
  }
}

test "no train overtakes another of its route" (seed: u64) {
  railway = tangle(seed, 4, 6)
  network = Network.new(railway.stations, railway.trains)
  for route in network.routes {
    for position in 0..route.stop_count {
      arrivals =
        List.filled_by(route.trip_count, trip => network.arrivals_of(route, trip)[position])
      expect arrivals.is_sorted() and network.departures_at(route, position).is_sorted()
    }
  }
}
