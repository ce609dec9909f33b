// A timetable, laid out for searching.
//
// Trains are sorted into routes. A route's trains make the same calls and never overtake each
// other, so the first one that a passenger can catch is the best for every later stop. A train's
// position among them is its trip.
import ./groups { Groups }
import ./timetable { Call, Station, TimetableError, Train }

// These stand for a call's missing times, so that a search needs no test for them: such an arrival
// is never an improvement, and nobody is in time for such a departure.
pub const no_arrival: i32 = i32.max_value()
pub const no_departure: i32 = -1

// Where a route's parts are in a Network's lists. Its arrivals and its departures both begin at
// first_time.
pub data Route {
  first_stop: u32,
  stop_count: u32,
  first_trip: u32,
  trip_count: u32,
  first_time: u32,
}

// A position along a route.
pub data Stop { route: u32, position: u32 }

// One train leaving one stop.
pub data Departure { time: i32, stop: Stop, trip: u32 }

// A departure in four bytes, as its position in a Network's list of them.
pub type DepartureId = u32

// What a DepartureId stands for. The train is its position in the caller's list.
pub data Boarding { train: u32, station: u32, time: i32 }

pub type Network {
  pub readonly station_numbers: Map<Text, u32>,
  pub readonly transfer_times: List<i32>,
  pub readonly routes: List<Route> = [],
  // The station at each stop of each route.
  stop_stations: List<u32> = [],
  // For each trip of each route, the train's position in the caller's list.
  trip_trains: List<u32> = [],
  // A route's arrivals are stored trip by trip, which is how a ride reads them. Its departures are
  // stored stop by stop, which is how the search for a train to catch reads them.
  arrivals: List<i32> = [],
  departures: List<i32> = [],
  // For each station, the stops where a passenger can board.
  boarding_stops: Groups<Stop> = Groups.of(0, []),
}

// What the trains of a route have in common at each stop.
data Shape { station: u32, has_arrival: Bool, has_departure: Bool }

// A train on its way into a route. Its times are an arrival and a departure for each stop.
data Trip { train: u32, times: List<(i32, i32)> }

pub fn Network.new(stations: [Station], trains: [Train]) -> Network fails TimetableError {
  var network = Network {
    station_numbers: timetable.number_stations(stations),
    transfer_times: stations.map(station => i32(station.transfer_time)),
  }

  var trips_by_shape = Map<List<Shape>, List<Trip>>()
  for number, train in trains {
    called_at = timetable.check_train(train, network.station_numbers)
    if called_at.size < 2 { continue }
    shapes = List.filled_by(called_at.size, at => shape_of(train.calls[at], called_at[at]))
    trip = Trip { train: u32(number), times: train.calls.map(times_of) }
    trips_by_shape.get_or_insert(shapes, []).push(trip)
  }

  var boarding_stops = List<(u32, Stop)>()
  for shapes, trips in trips_by_shape {
    for route_trips in split_overtaking(trips) {
      route = u32(network.routes.size)
      network.add_route(shapes, route_trips)
      for position, shape in shapes[..shapes.size - 1] {
        if shape.has_departure {
          boarding_stops.push((shape.station, Stop { route, position: u32(position) }))
        }
      }
    }
  }

  network.boarding_stops = Groups.of(stations.size, boarding_stops)
  network
}

fn shape_of(call: Call, station: u32) -> Shape {
  Shape { station, has_arrival: call.arrives is not none, has_departure: call.departs is not none }
}

fn times_of(call: Call) -> (i32, i32) {
  (i32(call.arrives else no_arrival), i32(call.departs else no_departure))
}

// Divides trips of one shape into lists in which each follows the one before it at every stop.
fn split_overtaking(take trips: List<Trip>) -> List<List<Trip>> {
  trips.sort_with((a, b) => a.times < b.times)
  var routes = List<List<Trip>>()
  for trip in take trips {
    match routes.find_where(route => follows(trip, route[route.size - 1])) {
      some(at) => routes[at].push(trip)
      none => routes.push([trip])
    }
  }

  routes
}

fn follows(trip: Trip, leader: Trip) -> Bool {
  for at, (arrives, departs) in trip.times {
    if arrives < leader.times[at].0 or departs < leader.times[at].1 { return false }
  }

  true
}

fn Network.add_route(edit self, shapes: [Shape], trips: [Trip]) {
  @routes.push(Route {
    first_stop: u32(@stop_stations.size),
    stop_count: u32(shapes.size),
    first_trip: u32(@trip_trains.size),
    trip_count: u32(trips.size),
    first_time: u32(@arrivals.size),
  })

  for trip in trips {
    @trip_trains.push(trip.train)
    for (arrives, _) in trip.times { @arrivals.push(arrives) }
  }

  for position, shape in shapes {
    @stop_stations.push(shape.station)
    for trip in trips { @departures.push(trip.times[position].1) }
  }
}

pub fn Network.station_count(self) -> Size { @transfer_times.size }

pub inline fn Network.boarding_stops_at(self, station: u32) -> [Stop] {
  @boarding_stops.get(station)
}

// Returns the station at each of a route's stops.
pub inline fn Network.stations_of(self, route: Route) -> [u32] {
  @stop_stations[route.first_stop..][..route.stop_count]
}

// Returns when one trip arrives at each stop.
pub inline fn Network.arrivals_of(self, route: Route, trip: Int) -> [i32] {
  @arrivals[Int(route.first_time) + trip * route.stop_count..][..route.stop_count]
}

// Returns when each trip leaves one stop, from earliest to latest.
pub inline fn Network.departures_at(self, route: Route, position: Int) -> [i32] {
  @departures[route.departure_id(position, 0)..][..route.trip_count]
}

pub inline fn Route.departure_id(self, position: Int, trip: Int) -> DepartureId {
  u32(Int(@first_time) + position * @trip_count + trip)
}

// Returns the day's departures from a station, latest first.
pub fn Network.departures_from(self, station: u32) -> List<Departure> {
  var found = List<Departure>()
  for stop in @boarding_stops_at(station) {
    for trip, time in @departures_at(@routes[stop.route], stop.position) {
      found.push(Departure { time, stop, trip: u32(trip) })
    }
  }

  found.sorted_by(departure => -departure.time)
}

pub fn Network.boarding(self, id: DepartureId) -> Boarding {
  route = @routes[@routes.partition_point(route => route.first_time <= id) - 1]
  offset = id - route.first_time
  Boarding {
    train: @trip_trains[route.first_trip + offset % route.trip_count],
    station: @stations_of(route)[offset / route.trip_count],
    time: @departures[id],
  }
}
