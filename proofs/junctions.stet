// Why no listed journey doubles back through a station where it could have changed. The search
// boards each train as late as anyone can, and sparing.stet answers for any rides that it chooses.
part of journeys

spec fn Source.never_doubles_back(self, legs: [Leg]) -> Bool {
  opaque

  rules.never_doubles_back(@stations, @trains, legs)
}

spec fn Source.board_late(self, trips: [Trip]) -> Bool {
  opaque

  every at in 1..trips.size { @boards_late(trips[at - 1], trips[at]) }
}

// The second trip passes no call that its passenger could have caught from their first train.
spec fn Source.boards_late(self, first: Trip, second: Trip) -> Bool {
  opaque

  any start in 0..@searched.times.size {
    any end in 0..@searched.times.size {
      walking.runs_between(@searched, second.as_ride(), start, end)
        and every call in start + 1..end { @misses(first, call) }
    }
  }
}

// Someone who starts the trip can't catch the call, wherever they get off.
spec fn Source.misses(self, trip: Trip, call: Int) -> Bool {
  opaque

  every other: Trip {
    if starts_alike(other, trip)
        and walking.runs(@searched, other.as_ride())
        and @searched.stations.get(call) == other.to {
      (@searched.times.get(call)?.departs else calls.no_time)
        < other.arrives + @railway.transfer_time(other.to)
    }
  }
}

spec fn starts_alike(a: Trip, b: Trip) -> Bool { a.from == b.from and a.departs == b.departs }

// The passenger takes the trips before this one, and then another that starts as it does.
proof fn Source.other_trip_is_reached<N: Width>(
  self,
  listing: Listing<N>,
  departs: Int,
  trips: [Trip],
  at: Int,
  other: Trip,
  time: Int,
) {
  require @is_valid(), @has_day(listing), @are_trips(trips), 0 <= at < trips.size
  require trips[0].from == listing.origin, departs <= trips[0].departs
  require starts_alike(other, trips[at]),
    walking.runs(@searched, other.as_ride()),
    other.arrives <= time
  decreases at
  claim is_reached(listing, departs, at + 1, other.to, time)

  if at == 0 {
    @first_trip_is_reached(listing, departs, other, time)
  } else {
    deadline = other.departs - @stations[other.from].transfer_time
    @other_trip_is_reached(listing, departs, trips, at - 1, trips[at - 1], deadline)
    @next_trip_is_reached(listing, departs, at, other, time)
  }
}

// What's missed in the search's slots is missed by the clock.
proof fn Source.call_is_missed<N: Width>(
  self,
  listing: Listing<N>,
  departs: Int,
  trips: [Trip],
  at: Int,
  call: Int,
) {
  spec network = listing.network

  require @is_valid(), @has_day(listing), @are_trips(trips), 0 <= at < trips.size
  require trips[0].from == listing.origin,
    departs <= trips[0].departs,
    0 <= call < network.by_call.size
  require findings.is_missed(network, listing.origin, departs, at + 1, network.by_call[call])

  claim @misses(trips[at], call)

  station = @searched.stations[call]
  deadline = network.times[call].departs - @railway.transfer_time(station)
  prove every slot in 0..network.slots_at(listing.origin) {
    every end in 0..network.by_call.size {
      if network.time_at(listing.origin, slot) >= departs
          and network.by_call[end].to.wide() == station
          and network.times[end].arrives <= deadline {
        not can_get_off(listing, slot, at + 1, end)
      }
    }
  } by {
    network.knows_times(end, call)
  }

  prove every other: Trip {
    if starts_alike(other, trips[at])
        and walking.runs(@searched, other.as_ride())
        and other.to == station {
      deadline < other.arrives
    }
  } by {
    if other.arrives <= deadline {
      @other_trip_is_reached(listing, departs, trips, at, other, deadline)
    }
  }
}

proof fn Source.trips_board_late<N: Width>(
  self,
  listing: Listing<N>,
  station: u32,
  label: Label<N>,
) {
  require @is_valid(), @has_day(listing), listing.labels_to(station).has(label)

  spec traced = traced_for(listing, station, label)
  spec trips = trips_for(listing, traced, label.arrives)
  claim @board_late(trips)

  last = tracing.last_step(listing, station, label)
  steps = tracing.steps_of(listing, last)
  @traced_are_trips(listing, station, label)
  tracing.last_step_is_real(listing, station, label)
  tracing.steps_lead_up(listing, last)
  prove every at in 1..trips.size { @boards_late(trips[at - 1], trips[at]) } by {
    tracing.step_has_times(listing, steps[at])
    prove traced[at] == tracing.traced_of(listing, steps[at])
      and traced[at - 1].to == tracing.boarded_at(listing, steps[at])
    @step_boards_late(listing, trips, steps[at])
  }
}

spec fn is_trip_of<N: Width>(listing: Listing<N>, step: Step<N>, trip: Trip) -> Bool {
  listing.network.departures.get(tracing.traced_of(listing, step).departure) is some(departure)
    and trip.train == departure.train
    and trip.from == tracing.boarded_at(listing, step)
    and trip.departs == departure.time
    and trip.to == step.found.station.wide()
    and trip.arrives == listing.network.arrival_time(step.found.station, step.found.arrival)
}

proof fn Source.step_boards_late<N: Width>(
  self,
  listing: Listing<N>,
  trips: [Trip],
  step: Step<N>,
) {
  require @is_valid(), @has_day(listing), @are_trips(trips), tracing.is_real(listing, step)
  require 0 < step.changes < trips.size, is_trip_of(listing, step, trips[step.changes])

  spec departs = listing.rounds[step.round].departs

  require trips[0].from == listing.origin, departs <= trips[0].departs

  claim @boards_late(trips[step.changes - 1], trips[step.changes])

  (network, at, one) = (listing.network, step.changes, step.found)
  all = network.by_call
  from = tracing.step_before(listing, step).found.station
  tracing.real_step_before(listing, step)
  tracing.step_has_times(listing, step)
  prove findings.boards_late(network, listing.origin, departs, at, from, one)
  prove every start in 0..all.size {
    every end in 0..all.size {
      if findings.is_ride_of(all, from, one, start, end) and every call in start + 1..end {
        findings.is_missed(network, listing.origin, departs, at, all[call])
      } {
        @boards_late(trips[at - 1], trips[at])
      }
    }
  } by {
    @rides_agree(network, start, end)
    prove walking.runs_between(@searched, trips[at].as_ride(), start, end)
    prove every call in start + 1..end { @misses(trips[at - 1], call) } by {
      @call_is_missed(listing, departs, trips, at - 1, call)
    }
  }
}

// If the second trip has just one ride, that passes no more than the search did.
proof fn Source.late_part_is_direct(self, first: Trip, second: Trip, outward: Ride, back: Ride) {
  require @is_valid(), @boards_late(first, second)
  require walking.runs(@railway.calls, outward), @railway.is_part_of(outward, first)
  require @railway.is_only_part(back, second)
  claim not @railway.doubles_back(outward, back)

  own = @railway.calls
  prove every off in 0..own.times.size {
    every on in 0..own.times.size {
      if walking.passes(own, outward, off) and walking.passes(own, back, on) {
        not @railway.can_connect(off, on)
      }
    }
  } by {
    if @railway.can_connect(off, on) {
      (start, _) = walking.calls_of(own, outward)
      shorter = Trip { ..first, to: own.stations[off], arrives: own.times[off].arrives }
      prove @railway.serves_between(shorter, start, off)
      prove walking.runs(@searched, shorter.as_ride()) and @railway.must_pass(second, on)
      @passed_call_is_missed(first, second, on, shorter)
    }
  }
}

proof fn Source.passed_call_is_missed(self, first: Trip, second: Trip, on: Int, other: Trip) {
  spec own = @railway.calls

  require @is_valid(),
    @boards_late(first, second),
    0 <= on < own.times.size,
    @railway.must_pass(second, on)
  require starts_alike(other, first),
    walking.runs(@searched, other.as_ride()),
    other.to == own.stations[on]

  claim own.times[on].departs < other.arrives + @railway.transfer_time(other.to)

  prove every start in 0..@searched.times.size {
    every end in 0..@searched.times.size {
      if walking.runs_between(@searched, second.as_ride(), start, end)
          and every call in start + 1..end { @misses(first, call) } {
        own.times[on].departs < other.arrives + @railway.transfer_time(other.to)
      }
    }
  } by {
    prove @railway.has_calls_passed(@searched, second, start, end)
  }
}

proof fn Source.late_parts_are_direct(self, trips: [Trip], parts: [Ride]) {
  require @is_valid(), @board_late(trips), parts.size == trips.size
  require every at, aboard in parts {
    walking.runs(@railway.calls, aboard) and @railway.is_part_of(aboard, trips[at])
  }

  require every at in 1..parts.size { @railway.is_only_part(parts[at], trips[at]) }
  claim @railway.are_direct(parts)

  prove every at in 1..parts.size { not @railway.doubles_back(parts[at - 1], parts[at]) } by {
    @late_part_is_direct(trips[at - 1], trips[at], parts[at - 1], parts[at])
  }
}

// Apart from their walks, the legs are just these rides.
spec fn Source.are_rides_of(self, taken: [Ride], legs: [Leg]) -> Bool {
  aboard = rules.by_train(legs)
  aboard.size == taken.size and every at, leg in aboard { @is_leg_of(taken[at], leg) }
}

proof fn Source.direct_rides_make_direct_legs(self, taken: [Ride], legs: [Leg]) {
  require @is_valid(), @are_rides_of(taken, legs), @railway.are_direct(taken)
  require every ride in taken { walking.runs(@railway.calls, ride) }
  claim @never_doubles_back(legs)

  aboard = rules.by_train(legs)
  prove every at in 1..aboard.size {
    not rules.doubles_back(@stations, @trains, aboard[at - 1], aboard[at])
  } by {
    @change_is_direct(taken[at - 1], taken[at], aboard[at - 1], aboard[at])
  }
}

proof fn Source.change_is_direct(self, first: Ride, second: Ride, outward: Leg, back: Leg) {
  require @is_valid(), not @railway.doubles_back(first, second)
  require walking.runs(@railway.calls, first), @is_leg_of(first, outward)
  require walking.runs(@railway.calls, second), @is_leg_of(second, back)
  claim not rules.doubles_back(@stations, @trains, outward, back)

  starts = @railway.calls.train_starts
  prove every off, left in @trains[first.train].calls {
    every on, boarded in @trains[second.train].calls {
      if rules.stays_aboard(@trains[first.train], outward, off)
          and rules.stays_aboard(@trains[second.train], back, on) {
        not rules.can_connect(@stations, left, boarded)
      }
    }
  } by {
    @call_is_passed(first, outward, off)
    @call_is_passed(second, back, on)
    prove not @railway.can_connect(starts[first.train] + off, starts[second.train] + on)
  }
}

proof fn Source.call_is_passed(self, ride: Ride, leg: Leg, at: Int) {
  require @is_valid(), walking.runs(@railway.calls, ride), @is_leg_of(ride, leg)
  require rules.stays_aboard(@trains[ride.train], leg, at)

  spec own = @railway.calls
  spec start = own.train_starts[ride.train]
  claim 0 < at < @trains[ride.train].calls.size - 1 and walking.passes(own, ride, start + at)

  prove every on in 0..own.times.size {
    every off in 0..own.times.size {
      if walking.runs_between(own, ride, on, off) {
        start <= on < start + at < off < own.train_starts[ride.train + 1]
      }
    }
  }
}
