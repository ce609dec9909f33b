// Searches one window of departure times, from the latest to the earliest (range RAPTOR).
//
// Each departure time is searched in rounds, and each round adds one more train. An arrival only
// counts if it's earlier than all those found with no more trains, whether for this departure or a
// later one. So most of the work is done once, and an earlier departure only explores the part of
// the network where it gains something.
//
// Ties go to the first train that's ridden, and trains are always ridden in the order of their
// routes. That order mustn't depend on what later departures found, or the trains that are listed
// would depend on where the window ends.
import bitset { BitSet }
import ./groups { Groups }
import ./network { Departure, DepartureId, Network, Route, no_arrival }

// A journey to some station. Only its last train is stored, since the rest of it is the journey
// with the same departure and one change fewer to the station where that train is boarded.
pub data Label { departs: i32, arrives: i32, changes: u32, last_boarding: DepartureId }

data Arrival { station: u32, time: i32 }

const not_ready: i32 = i32.max_value()
const not_queued: u32 = u32.max_value()

// What the current round has found.
type Round {
  // For each station, the arrival that this round has to beat.
  earliest: List<i32>,
  // The stations where it has, and where the train that did it was boarded.
  improved: BitSet = BitSet.new(),
  boardings: List<DepartureId>,
}

type Search {
  origin: u32,
  round: Round,
  // For each number of changes, the arrivals that later departures made with it, newest first. A
  // table by station would be quadratic on a network that needs many changes.
  known: List<List<Arrival>> = [],
  // The last round's improvements, and for each station, when a passenger who came by one of them
  // can board. Boarding after an older arrival would only repeat an older search.
  fresh: List<Arrival> = [],
  ready: List<i32>,
  // The routes that leave the fresh stations, and the first position where each does.
  queued: BitSet = BitSet.new(),
  first_positions: List<u32>,
  found: List<(u32, Label)> = [],
}

// Returns, for each station, the journeys to it that no other in this window beats. They're listed
// latest first, and then by fewest changes. Each item of the window is all the departures from the
// origin at one time, and the latest has to be first.
pub fn search_window(network: Network, origin: u32, window: [[Departure]]) -> Groups<Label> {
  stations = network.station_count()
  var search = Search {
    origin,
    round: Round {
      earliest: List.filled(stations, no_arrival),
      boardings: List.filled(stations, 0),
    },
    ready: List.filled(stations, not_ready),
    first_positions: List.filled(network.routes.size, not_queued),
  }

  for departures in window { search.leave_by(network, departures) }
  Groups.of(stations, search.found)
}

// Finds the journeys that begin with one of these departures, which are all at the same time.
fn Search.leave_by(edit self, network: Network, departures: [Departure]) {
  @round.earliest.fill(no_arrival)

  // Coming back to the origin is never better than leaving it later.
  @round.earliest[@origin] = 0

  var changes = 0
  loop {
    @recall(changes)
    if changes == 0 {
      for departure in departures { @round.ride_first_train(network, departure) }
    } else {
      @change_trains(network)
    }

    @record(network, departures[0].time, changes)
    if @fresh.is_empty() { return }
    changes += 1
  }
}

// Lowers the times to beat to what later departures did with this many changes, and forgets any of
// those arrivals that have since been beaten.
fn Search.recall(edit self, changes: Int) {
  if changes == @known.size { @known.push([]) }
  edit known = @known[changes]
  edit earliest = @round.earliest
  var kept = 0
  for at in 0..known.size {
    arrival = known[at]
    to_beat = earliest[arrival.station]
    earliest[arrival.station] = min(to_beat, arrival.time)
    known[kept] = arrival
    kept += Int(arrival.time < to_beat)
  }

  known.truncate(kept)
}

// Rides every route that leaves a station which the last round improved.
fn Search.change_trains(edit self, network: Network) {
  for arrival in @fresh {
    for stop in network.boarding_stops_at(arrival.station) {
      @queued.add(stop.route)
      @first_positions[stop.route] = min(@first_positions[stop.route], stop.position)
    }
  }

  for route in @queued.iter() {
    first_position = replace(edit @first_positions[route], not_queued)
    @round.ride_route(network, network.routes[route], first_position, @ready)
  }

  @queued.clear()
}

// Makes journeys of the round's improvements, which become the stations to change at.
fn Search.record(edit self, network: Network, departs: i32, changes: Int) {
  for arrival in @fresh { @ready[arrival.station] = not_ready }
  @fresh.clear()

  for station in @round.improved.iter() {
    arrives = @round.earliest[station]
    last_boarding = @round.boardings[station]
    @found.push((u32(station), Label { departs, arrives, changes: u32(changes), last_boarding }))
    @fresh.push(Arrival { station: u32(station), time: arrives })
    @ready[station] = arrives + network.transfer_times[station]
  }

  @round.improved.clear()
  @known[changes] = @fresh + @known[changes]
}

fn Round.ride_first_train(edit self, network: Network, departure: Departure) {
  route = network.routes[departure.stop.route]
  stations = network.stations_of(route)
  arrivals = network.arrivals_of(route, departure.trip)
  boarding = route.departure_id(departure.stop.position, departure.trip)
  for position in departure.stop.position + 1..stations.size {
    @arrive(stations[position], arrivals[position], boarding)
  }
}

// Goes along a route on the earliest trip that could have been caught so far.
fn Round.ride_route(edit self, network: Network, route: Route, first_position: Int, ready: [i32]) {
  stations = network.stations_of(route)
  var trip = Int(route.trip_count) - 1, boarding: DepartureId? = none
  var arrivals = network.arrivals_of(route, trip)
  for position in first_position..stations.size {
    station = stations[position]
    if boarding is some(id) { @arrive(station, arrivals[position], id) }

    // A trip is boarded at the last stop where it can be, so that nobody is sent past a junction
    // only to come back through it.
    ready_at = ready[station]
    if ready_at == not_ready { continue }
    departures = network.departures_at(route, position)
    if ready_at > departures[trip] { continue }
    if trip > 0 and ready_at <= departures[trip - 1] {
      trip = departures[..trip - 1].partition_point(time => time < ready_at)
      arrivals = network.arrivals_of(route, trip)
    }

    boarding = route.departure_id(position, trip)
  }
}

inline fn Round.arrive(edit self, station: u32, time: i32, boarding: DepartureId) {
  if time < @earliest[station] {
    @earliest[station] = time
    @boardings[station] = boarding
    @improved.add(station)
  }
}
