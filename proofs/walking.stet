// Why the calls that are searched offer just the trips that riding and walking do.
part of walking

pub spec fn Railway.is_valid(self) -> Bool {
  @calls.are_in_trains(@transfer_times.size)
    and @calls.run_forward()
    and @calls.times.size <= timetable.size_limit
    and @footpaths.station_count == @transfer_times.size
}

pub spec fn Railway.transfer_time(self, station: u32) -> Int { @transfer_times.get(station) else 0 }

// How long it takes from setting out to boarding a first train.
pub spec fn Railway.lead(self, from: u32, to: u32) -> Int {
  if from == to { 0 } else { @footpaths.distance(from, to) + @transfer_time(to) }
}

// These two are outside the range of times if there's no such way.
pub spec fn Railway.arrives_at(self, call: Int, station: u32) -> Int {
  own = @calls.times.get(call) else return no_time
  if own.arrives < 0 { return no_time }
  own.arrives + @footpaths.distance(@calls.stations.get(call) else 0, station)
}

pub spec fn Railway.departs_from(self, call: Int, station: u32) -> Int {
  own = @calls.times.get(call) else return no_time
  own.departs - @lead(station, @calls.stations.get(call) else 0)
}

// The train makes both of these calls, in this order.
pub spec fn is_ride(all: Calls, train: Int, on: Int, off: Int) -> Bool {
  0 <= on < off < min(all.times.size, all.stations.size)
    and all.times[on].train == train
    and all.times[off].train == train
}

pub spec fn runs_between(all: Calls, ride: Ride, on: Int, off: Int) -> Bool {
  is_ride(all, ride.train, on, off)
    and all.stations[on] == ride.from
    and all.times[on].departs == ride.departs
    and all.stations[off] == ride.to
    and all.times[off].arrives == ride.arrives
}

// The ride is from one of these calls to another.
pub spec fn runs(all: Calls, ride: Ride) -> Bool {
  any on in 0..all.times.size {
    any off in 0..all.times.size { runs_between(all, ride, on, off) }
  }
}

// The calls between which a ride runs.
pub spec fn calls_of(all: Calls, ride: Ride) -> (Int, Int) {
  opaque

  claim runs(all, ride) == runs_between(all, ride, result.0, result.1)

  each_call = range_list(0, all.times.size)
  on = each_call.first_where(call => any off in each_call { runs_between(all, ride, call, off) })
    else 0

  (on, each_call.first_where(off => runs_between(all, ride, on, off)) else 0)
}

// Whichever calls the ride runs between, it starts before this one and ends after it.
pub spec fn passes(all: Calls, ride: Ride, call: Int) -> Bool {
  every on in 0..all.times.size {
    every off in 0..all.times.size { not runs_between(all, ride, on, off) or on < call < off }
  }
}

// A passenger can get off at one call, and board at another in the same station.
pub spec fn Railway.can_connect(self, off: Int, on: Int) -> Bool {
  @calls.stations.get(off) is some(station)
    and @calls.stations.get(on) == station
    and @calls.times.get(off) is some(first)
    and @calls.times.get(on) is some(second)
    and 0 <= first.arrives <= second.departs - @transfer_time(station)
}

pub spec fn Railway.doubles_back(self, first: Ride, second: Ride) -> Bool {
  opaque

  any off in 0..@calls.times.size {
    any on in 0..@calls.times.size {
      passes(@calls, first, off) and passes(@calls, second, on) and @can_connect(off, on)
    }
  }
}

// No ride doubles back on the one before it.
pub spec fn Railway.are_direct(self, rides: [Ride]) -> Bool {
  every at in 1..rides.size { not @doubles_back(rides[at - 1], rides[at]) }
}

pub spec fn Railway.serves_between(self, trip: Trip, on: Int, off: Int) -> Bool {
  is_ride(@calls, trip.train, on, off)
    and @departs_from(on, trip.from) == trip.departs
    and @arrives_at(off, trip.to) == trip.arrives
}

// The trip is a ride, with the quickest way on foot to its start and from its end.
pub spec fn Railway.serves(self, trip: Trip) -> Bool {
  any on in 0..@calls.times.size {
    any off in 0..@calls.times.size { @serves_between(trip, on, off) }
  }
}

// Where a passenger can board and get off, to make the trip.
pub spec fn Railway.ends_of(self, trip: Trip) -> (Int, Int) {
  opaque

  claim @serves(trip) == @serves_between(trip, result.0, result.1)

  all = range_list(0, @calls.times.size)
  on = all.first_where(call => any off in all { @serves_between(trip, call, off) }) else 0
  (on, all.first_where(off => @serves_between(trip, on, off)) else 0)
}

pub spec fn Railway.is_part_of(self, aboard: Ride, trip: Trip) -> Bool {
  aboard.train == trip.train
    and aboard.departs == trip.departs + @lead(trip.from, aboard.from)
    and aboard.arrives + @footpaths.distance(aboard.to, trip.to) == trip.arrives
}

// Wherever a passenger boards and gets off to make the trip, they stay aboard through this call.
pub spec fn Railway.must_pass(self, trip: Trip, call: Int) -> Bool {
  every on in 0..@calls.times.size {
    every off in 0..@calls.times.size { not @serves_between(trip, on, off) or on < call < off }
  }
}

// No other ride is part of the trip.
pub spec fn Railway.is_only_part(self, aboard: Ride, trip: Trip) -> Bool {
  every on in 0..@calls.times.size {
    every off in 0..@calls.times.size {
      not @serves_between(trip, on, off) or runs_between(@calls, aboard, on, off)
    }
  }
}

pub spec fn Railway.is_searched_by(self, all: Calls) -> Bool {
  all.are_in_trains(@transfer_times.size)
    and all.times.size <= timetable.size_limit
    and all.train_starts.size == @calls.train_starts.size
    and @has_same_trips(all)
    and @passes_same_calls(all)
}

pub spec fn Railway.has_same_trips(self, all: Calls) -> Bool {
  opaque

  every trip: Trip { runs(all, trip.as_ride()) == @serves(trip) }
}

// If a trip has to pass one of its train's departures, it does so among these calls too.
pub spec fn Railway.passes_same_calls(self, all: Calls) -> Bool {
  opaque

  every trip: Trip {
    every start in 0..all.times.size {
      every end in 0..all.times.size {
        not runs_between(all, trip.as_ride(), start, end)
          or @has_calls_passed(all, trip, start, end)
      }
    }
  }
}

pub spec fn Railway.has_calls_passed(self, all: Calls, trip: Trip, start: Int, end: Int) -> Bool {
  every call, own in @calls.times {
    if own.departs >= 0 and @must_pass(trip, call) {
      any at in start + 1..end {
        all.stations.get(at) == @calls.stations.get(call)
          and all.times.get(at)?.departs == own.departs
      }
    }
  }
}

pub proof fn Railway.no_walks_add_nothing(self) {
  require @is_valid(), @footpaths.links.is_empty()
  claim @is_searched_by(@calls)
}

// Each time that the stop has is one that its call gives at that station.
spec fn Railway.is_stop(self, stop: Stop) -> Bool {
  @calls.times.get(stop.call) is some(own)
    and stop.station < @transfer_times.size
    and stop.times.train == own.train
    and (stop.times.arrives == no_time or own.arrives != no_time)
    and (stop.times.departs != end_of_line or own.departs == end_of_line)
    and (stop.times.arrives < 0 or stop.times.arrives == @arrives_at(stop.call, stop.station))
    and (stop.times.departs < 0 or stop.times.departs == @departs_from(stop.call, stop.station))
}

spec fn Railway.sets_down(self, stops: [Stop], call: Int, station: u32) -> Bool {
  time = @arrives_at(call, station)
  Time.of(time) is none or any stop in stops {
    stop.call == call and stop.station == station and stop.times.arrives == time
  }
}

spec fn Railway.picks_up(self, stops: [Stop], call: Int, station: u32) -> Bool {
  time = @departs_from(call, station)
  time < 0 or any stop in stops {
    stop.call == call and stop.station == station and stop.times.departs == time
  }
}

// A call's own stop is there, and so is each that walking adds.
spec fn Railway.covers(self, stops: [Stop], call: Int) -> Bool {
  opaque

  (any stop in stops { stop.call == call and @calls.times.get(call) == stop.times })
    and every station: u32 {
      @sets_down(stops, call, station) and @picks_up(stops, call, station)
    }
}

// Nobody can ride between two stops of one call, and the train doesn't end at the first.
spec fn is_before(first: Stop, second: Stop) -> Bool {
  first.call < second.call
    or (first.call == second.call
      and first.times.departs != end_of_line
      and (first.times.departs < 0 or second.times.arrives < 0))
}

// The stops from `first` on are those of this call.
spec fn Railway.stand_for(self, stops: [Stop], first: Size, call: Int) -> Bool {
  @covers(stops, call) and every j in first..stops.size {
    stops[j].call == call
      and @is_stop(stops[j])
      and every i in first..j { is_before(stops[i], stops[j]) }
  }
}

// They're the stops of the first `count` calls.
spec fn Railway.are_stops(self, stops: [Stop], count: Int) -> Bool {
  (every call in 0..count { @covers(stops, call) }) and every j, stop in stops {
    stop.call < count and @is_stop(stop) and every i in 0..j { is_before(stops[i], stop) }
  }
}

// Each train has the stops of its own calls.
spec fn Railway.is_made_of(self, all: Calls, stops: [Stop]) -> Bool {
  all.stations.size == stops.size
    and all.times.size == stops.size
    and all.train_starts.size == @calls.train_starts.size
    and (every at, stop in stops {
      all.stations[at] == stop.station and all.times[at] == stop.times
    })
    and every train, start in all.train_starts {
      0 <= start <= stops.size
        and every at, stop in stops { (at < start) == (stop.call < @calls.train_starts[train]) }
    }
}

proof fn Railway.stops_are_searched(self, stops: [Stop], all: Calls) {
  require @is_valid(), @are_stops(stops, @calls.times.size), stops.size <= timetable.size_limit
  require @is_made_of(all, stops)
  claim @is_searched_by(all)

  @stops_are_in_trains(stops, all)
  prove every trip: Trip { runs(all, trip.as_ride()) == @serves(trip) } by {
    @stops_serve_trip(stops, all, trip)
  }

  prove every trip: Trip {
    every start in 0..all.times.size {
      every end in 0..all.times.size {
        if runs_between(all, trip.as_ride(), start, end) {
          @has_calls_passed(all, trip, start, end)
        }
      }
    }
  } by {
    @stops_are_passed(stops, all, trip, start, end)
  }
}

proof fn Railway.stops_are_passed(
  self,
  stops: [Stop],
  all: Calls,
  trip: Trip,
  start: Int,
  end: Int,
) {
  require @is_valid(), @are_stops(stops, @calls.times.size), @is_made_of(all, stops)
  require runs_between(all, trip.as_ride(), start, end)
  claim @has_calls_passed(all, trip, start, end)

  prove every call in 0..@calls.times.size { @picks_up(stops, call, @calls.stations[call]) }
}

proof fn Railway.stops_are_in_trains(self, stops: [Stop], all: Calls) {
  require @is_valid(), @are_stops(stops, @calls.times.size), @is_made_of(all, stops)
  claim all.are_in_trains(@transfer_times.size)

  starts = all.train_starts

  prove every j in 0..starts.size {
    every i in 0..j { starts[i] <= starts[j] }
  } by {
    prove starts[j] == stops.size or stops[starts[j]].call >= @calls.train_starts[j]
  }

  prove every at, stop in stops { calls.is_in_train(all.times, starts, at) } by {
    train = stop.times.train
    (first, last) = (@calls.train_starts[train], @calls.train_starts[train + 1] - 1)
    prove calls.is_in_train(@calls.times, @calls.train_starts, last)
    prove any one in stops { one.call == first } by { unfold @covers(stops, first) }

    prove at + 1 == stops.size or is_before(stop, stops[at + 1])
  }
}

proof fn Railway.stops_serve_trip(self, stops: [Stop], all: Calls, trip: Trip) {
  require @is_valid(), @are_stops(stops, @calls.times.size), @is_made_of(all, stops)
  claim runs(all, trip.as_ride()) == @serves(trip)

  if @serves(trip) {
    (on, off) = @ends_of(trip)
    prove @picks_up(stops, on, trip.from)
    prove @sets_down(stops, off, trip.to)
  }
}
