// Lets the search walk, by giving each train a call wherever its passengers can walk to or from.
//
// A train that arrives at North at 08:30, ten minutes' walk from South, also sets down at South at
// 08:40. The search treats that like any other call, so a passenger who boards there needs South's
// transfer time. One that leaves South at 08:43, where that's three minutes, also picks up at North
// at 08:30, for journeys that begin on foot. A train's times may then be out of order, but a search
// only compares those at one station.
part proofs/walking

import ./calls { Calls, Times, end_of_line, no_time }
import ./footpaths { Footpaths }
import ./groups
import ./timetable { Seconds, Time }

// The caller's timetable, by the numbers of its stations. The calls are just the trains' own.
pub data Railway { calls: Calls, transfer_times: List<Seconds>, footpaths: Footpaths }

// A passenger's time aboard one train, from one of its calls to another.
pub data Ride { train: u32, from: u32, departs: Time, to: u32, arrives: Time }

// What the search finds: a ride, together with any walking to it and from it. Its stations and
// times are those where that walking starts and ends.
pub data Trip { train: u32, from: u32, departs: Time, to: u32, arrives: Time }

// A trip with no walking is just a ride. So is any trip, among the calls that are searched.
pub inline fn Trip.as_ride(self) -> Ride {
  Ride { train: @train, from: @from, departs: @departs, to: @to, arrives: @arrives }
}

// Returns when someone who gets off at a call can be at a station.
pub fn Railway.arrival_at(self, call: Int, station: u32) -> Time? {
  proved require @is_valid(), 0 <= call < @calls.times.size
  claim result == Time.of(@arrives_at(call, station))

  arrives = try Time.of(@calls.times[call].arrives)
  Time.of(arrives + try @footpaths.time(@calls.stations[call], station))
}

// Returns when someone has to leave a station, to board at a call.
pub fn Railway.departure_from(self, call: Int, station: u32) -> Time? {
  proved require @is_valid(), 0 <= call < @calls.times.size
  claim result == Time.of(@departs_from(call, station))

  departs = try Time.of(@calls.times[call].departs)
  boarded_at = @calls.stations[call]
  if station == boarded_at { return departs }
  Time.of(departs - @transfer_times[boarded_at] - try @footpaths.time(station, boarded_at))
}

// The same, for a ride that's known to be within reach of the station.
pub fn Railway.sets_out(self, station: u32, ride: Ride) -> Time {
  proved require ride.from < @transfer_times.size, ride.departs >= @lead(station, ride.from)
  claim result == ride.departs - @lead(station, ride.from)

  if station == ride.from { return ride.departs }
  ride.departs - @transfer_times[ride.from] - @footpaths.known_time(station, ride.from)
}

// A call to search, and the train's own call that it stands for.
data Stop { station: u32, times: Times, call: u32 }

// Returns the trains' calls, with those that walking adds.
pub fn Railway.calls_to_search(self) -> Calls {
  proved require @is_valid()
  claim @is_searched_by(result)

  var stops = List<Stop>()
  for call in 0..@calls.times.size {
    // Each call so far has all of its stops, and there are no others.
    invariant @are_stops(stops, call) and stops.size <= timetable.size_limit

    @add_stops(edit stops, u32(call))
    if stops.size > timetable.size_limit { panic("a timetable has room for two billion calls") }
  }

  all = Calls {
    train_starts: @calls.train_starts.map(
      start => stops.partition_point(stop => stop.call < start)
    ),
    stations: stops.map(stop => stop.station),
    times: stops.map(stop => stop.times),
  }

  proof @stops_are_searched(stops, all)
  all
}

// Setting down comes before the train's own call, and picking up comes after it. So nobody can get
// from one of these to another without riding the train.
fn Railway.add_stops(self, edit stops: List<Stop>, call: u32) {
  spec first = old stops.size
  proved require @is_valid(), call < @calls.times.size
  claim first <= stops.size and stops[..first] == old stops and @stand_for(stops, first, call)

  (station, own) = (@calls.stations[call], @calls.times[call])
  neighbors = @footpaths.neighbors_of(station)
  for done, other in neighbors {
    invariant every at in first..stops.size {
      stops[at].call == call and @is_stop(stops[at]) and stops[at].times.departs == no_time
    }

    invariant every earlier in neighbors[..done] { @sets_down(stops, call, earlier) }

    arrives = @arrival_at(call, other) else continue
    times = Times { ..own, arrives: i32(arrives), departs: no_time }
    stops.push(Stop { station: other, times, call })
  }

  stops.push(Stop { station, times: own, call })
  spec middle = stops
  for done, other in neighbors {
    invariant middle.size <= stops.size and stops[..middle.size] == middle
    invariant every earlier in neighbors[..done] { @picks_up(stops, call, earlier) }

    departs = @departure_from(call, other) else continue
    times = Times { ..own, arrives: no_time, departs: i32(departs) }
    stops.push(Stop { station: other, times, call })
  }
}

// The part of a trip that's spent on the train. Where a walk ties with part of a ride, several
// rides make the same trip, and the search doesn't record which it took. This is then the longest
// of them, and so may be longer than the search's.
pub data Aboard { ride: Ride, may_be_longer: Bool }

pub fn Railway.part_aboard(self, trip: Trip) -> Aboard {
  proved require @is_valid(), @serves(trip)
  claim terminates
  claim runs(@calls, result.ride) and @is_part_of(result.ride, trip)
  claim result.may_be_longer or @is_only_part(result.ride, trip)

  spec ends = @ends_of(trip)
  if @footpaths.neighbors_of(trip.from).is_empty() and @footpaths.neighbors_of(trip.to).is_empty() {
    return Aboard { ride: trip.as_ride(), may_be_longer: false }
  }

  // A trip can start at a call in the very second that it departs, so only earlier ones are
  // skipped.
  second_before = trip.departs - 1
  (start, _) = @calls.around(trip.train, second_before)
  end = @calls.train_starts[Int(trip.train) + 1]
  var on = start
  while @departure_from(on, trip.from) != trip.departs {
    invariant start <= on <= ends.0
    invariant every call in start..on { @departs_from(call, trip.from) != trip.departs }
    decreases ends.0 - on

    on += 1
  }

  var off = on, may_be_longer = false
  for call in on + 1..end {
    invariant on <= off < call and (off > on or ends.1 >= call)
    invariant off == on or @arrives_at(off, trip.to) == trip.arrives
    invariant may_be_longer or every done in on + 1..call {
      @departs_from(done, trip.from) != trip.departs
        and (done == off or @arrives_at(done, trip.to) != trip.arrives)
    }

    if @departure_from(call, trip.from) == trip.departs { may_be_longer = true }
    if @arrival_at(call, trip.to) == trip.arrives {
      if off > on { may_be_longer = true }
      off = call
    }

    if @calls.times[call].last() > trip.arrives { break }
  }

  Aboard { ride: @ride(on, off), may_be_longer }
}

// Returns the ride from one of a train's calls to another.
pub fn Railway.ride(self, on: Int, off: Int) -> Ride {
  proved require 0 <= on < @calls.times.size, is_ride(@calls, @calls.times[on].train, on, off)
  proved require @calls.times[on].departs >= 0, @calls.times[off].arrives >= 0
  claim runs_between(@calls, result, on, off) and runs(@calls, result)

  Ride {
    train: @calls.times[on].train,
    from: @calls.stations[on],
    departs: @calls.times[on].departs,
    to: @calls.stations[off],
    arrives: @calls.times[off].arrives,
  }
}
