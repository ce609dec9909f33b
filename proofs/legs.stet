// Why the legs of a listed journey can be made.
part of journeys

// The legs can be made, and their walks are on time.
spec fn Source.allows(self, origin: u32, destination: u32, legs: [Leg]) -> Bool {
  opaque

  can_be_made(@stations, @trains, @walks, @name(origin), @name(destination), legs)
    and rules.walks_on_time(@stations, legs)
}

spec fn traced_for<N: Width>(listing: Listing<N>, station: Int, label: Label<N>) -> [TracedTrip] {
  tracing.steps_of(listing, tracing.last_step(listing, station, label))
    .map(step => tracing.traced_of(listing, step))
}

spec fn trip_for<N: Width>(
  listing: Listing<N>,
  traced: [TracedTrip],
  at: Int,
  arrives: Time,
) -> Trip {
  require 0 <= at < traced.size

  departure = listing.network.departures.get(traced[at].departure)
  Trip {
    train: departure?.train else 0,
    from: if at == 0 { listing.origin } else { traced[at - 1].to },
    departs: max(Int(departure?.time else 0), 0),
    to: traced[at].to,
    arrives: if at == traced.size - 1 {
      arrives
    } else {
      Int(listing.network.arrival_times.get(traced[at].arrival) else 0)
    },
  }
}

spec fn trips_for<N: Width>(listing: Listing<N>, traced: [TracedTrip], arrives: Time) -> [Trip] {
  opaque

  claim result.size == traced.size
    and every at, trip in result { trip == trip_for(listing, traced, at, arrives) }

  range_list(0, traced.size).map(at => trip_for(listing, traced, at, arrives))
}

// The trip has a real departure, and unless it's the last, a real arrival.
spec fn has_times<N: Width>(network: Network<N>, traced: [TracedTrip], at: Int) -> Bool {
  traced.get(at) is some(one)
    and network.departures.get(one.departure) is some(departure)
    and departure.time >= 0
    and (at == traced.size - 1 or one.arrival < network.arrival_times.size)
}

spec fn Source.has_names(self, ride: Ride) -> Bool {
  ride.train < @trains.size and ride.from < @stations.size and ride.to < @stations.size
}

// They're trips that are searched, and each change allows the transfer time.
spec fn Source.are_trips(self, trips: [Trip]) -> Bool {
  0 < trips.size <= 1 << 32
    and (every trip in trips {
      @has_names(trip.as_ride()) and walking.runs(@searched, trip.as_ride())
    })
    and every at in 1..trips.size {
      trips[at].from == trips[at - 1].to
        and trips[at].departs - trips[at - 1].arrives >= @railway.transfer_time(trips[at].from)
    }
}

proof fn Source.traced_are_trips<N: Width>(
  self,
  listing: Listing<N>,
  station: u32,
  label: Label<N>,
) {
  require @is_valid(), @is_laid_out_in(listing.network), listing.labels_to(station).has(label)

  spec traced = traced_for(listing, station, label)
  spec trips = trips_for(listing, traced, label.arrives)
  claim every at in 0..traced.size { has_times(listing.network, traced, at) }
  claim @are_trips(trips) and trips.size == listing.outcome(label).changes + 1
  claim trips[0].departs >= listing.outcome(label).departs and trips[trips.size - 1].to == station

  network = listing.network
  last = tracing.last_step(listing, station, label)
  steps = tracing.steps_of(listing, last)
  tracing.last_step_is_real(listing, station, label)
  tracing.steps_lead_up(listing, last)
  prove every at in 0..traced.size { has_times(network, traced, at) } by {
    tracing.step_has_times(listing, steps[at])
  }

  prove every at, trip in trips {
    @has_names(trip.as_ride())
      and walking.runs(@searched, trip.as_ride())
      and trip.arrives == network.arrival_time(steps[at].found.station, steps[at].found.arrival)
  } by {
    tracing.step_has_times(listing, steps[at])
    prove traced[at] == tracing.traced_of(listing, steps[at])
      and (at == 0 or traced[at - 1].to == tracing.boarded_at(listing, steps[at]))
    (start, end) = (network.call_in(traced[at].departure), tracing.end_of_step(listing, steps[at]))
    @rides_agree(network, start, end)
    prove calls.is_in_train(@searched.times, @searched.train_starts, start)
    prove walking.runs_between(@searched, trip.as_ride(), start, end)
  }

  prove every at in 1..trips.size {
    trips[at].departs - trips[at - 1].arrives >= @railway.transfer_time(trips[at].from)
  } by {
    tracing.step_has_times(listing, steps[at])
    prove traced[at] == tracing.traced_of(listing, steps[at])
      and traced[at - 1].to == tracing.boarded_at(listing, steps[at])
  }

  tracing.step_has_times(listing, steps[0])
}

// The leg names the ride's train and stations, and has its times.
spec fn Source.is_leg_of(self, ride: Ride, leg: Leg) -> Bool {
  @trains.get(ride.train)?.name == leg.train
    and leg.train_index == ride.train
    and leg.from == @name(ride.from)
    and leg.departs == ride.departs
    and leg.to == @name(ride.to)
    and leg.arrives == ride.arrives
}

// The legs join the two stations, leaving no earlier and arriving no later.
spec fn Source.keep_to(self, ends: Ends, legs: [Leg]) -> Bool {
  @allows(ends.from, ends.to, legs)
    and outcome_of(legs).departs >= ends.departs
    and outcome_of(legs).arrives <= ends.arrives
}

spec fn as_rides(trips: [Trip]) -> [Ride] { trips.map(trip => trip.as_ride()) }

spec fn ends_of(trips: [Trip]) -> Ends {
  require trips.size > 0

  (first, last) = (trips[0], trips[trips.size - 1])
  Ends { from: first.from, departs: first.departs, to: last.to, arrives: last.arrives }
}

// The legs make as good a journey as the trips, on the same trains, with the least walking and no
// doubling back.
spec fn Source.are_legs_of(self, trips: [Trip], legs: [Leg]) -> Bool {
  trips.size > 0
    and @keep_to(ends_of(trips), legs)
    and trains_in(legs) == trips.size
    and rules.trains_taken(legs) == trains_of(as_rides(trips))
    and @walks_least(ends_of(trips).from, ends_of(trips).to, legs)
    and @never_doubles_back(legs)
}

// The rides make as good a journey as the trips, on the same trains.
spec fn Source.are_way_of(self, trips: [Trip], parts: [Ride]) -> Bool {
  trips.size > 0
    and sparing.is_way(@railway, ends_of(trips), parts)
    and trains_of(parts) == trains_of(as_rides(trips))
}

proof fn Source.parts_are_way(self, trips: [Trip], parts: [Ride]) {
  require @is_valid(), @are_trips(trips), parts.size == trips.size
  require every at, aboard in parts {
    walking.runs(@railway.calls, aboard) and @railway.is_part_of(aboard, trips[at])
  }

  claim @are_way_of(trips, parts)

  // The search may have changed trains at a third station, but the direct way takes no longer.
  prove every at in 1..parts.size {
    parts[at - 1].arrives + @distance(parts[at - 1].to, parts[at].from)
      <= sparing.deadline_of(@railway, parts[at])
  } by {
    @railway.footpaths.detour_is_no_shortcut(parts[at - 1].to, trips[at].from, parts[at].from)
  }
}

proof fn Source.run_has_names(self, ride: Ride) {
  require @is_valid(), walking.runs(@railway.calls, ride)
  claim @has_names(ride)
}

proof fn Source.ride_is_run(self, ride: Ride, leg: Leg) {
  require @is_valid(), walking.runs(@railway.calls, ride), @is_leg_of(ride, leg)
  claim rules.is_run(@trains, leg)
}

// With no walks, each trip is a leg.
proof fn Source.trips_are_legs(self, trips: [Trip], legs: [Leg]) {
  require @is_valid(),
    @walks.is_empty(),
    @searched == @railway.calls,
    @are_trips(trips),
    legs.size == trips.size
  require @board_late(trips), every at, leg in legs { @is_leg_of(trips[at].as_ride(), leg) }
  claim @are_legs_of(trips, legs)

  prove every at, leg in legs { not leg.is_walk() and rules.is_run(@trains, leg) } by {
    @ride_is_run(trips[at].as_ride(), leg)
  }

  prove every at in 1..legs.size { rules.can_change(@stations, legs[at - 1], legs[at]) }
  prove legs.filter(leg => not leg.is_walk()) == legs

  @no_walk_is_least(ends_of(trips).from, ends_of(trips).to, legs)
  @late_parts_are_direct(trips, as_rides(trips))
  @direct_rides_make_direct_legs(as_rides(trips), legs)
}

// The legs, if there are any yet, set out as the journey does, and end at this station and time.
spec fn Source.lead_to(self, legs: [Leg], ends: Ends, station: u32, time: Int) -> Bool {
  last = legs.last() else return station == ends.from and time == ends.departs
  @allows(ends.from, station, legs) and legs[0].departs == ends.departs and last.arrives == time
}

proof fn Source.walk_is_added(self, legs: [Leg], ends: Ends, time: Int, link: Link, leg: Leg) {
  require @is_valid(), @lead_to(legs, ends, link.from, time), @railway.footpaths.links.has(link)
  require leg.is_walk(), leg.from == @name(link.from), leg.to == @name(link.to)
  require leg.departs == time, leg.arrives == time + link.time
  claim @lead_to(legs + [leg], ends, link.to, leg.arrives)
}

proof fn Source.train_is_added(self, legs: [Leg], ends: Ends, time: Int, aboard: Ride, leg: Leg) {
  spec ready = time + @railway.transfer_time(aboard.from)

  require @is_valid(), @lead_to(legs, ends, aboard.from, time)
  require walking.runs(@railway.calls, aboard), @is_leg_of(aboard, leg)
  require if legs.is_empty() {
    aboard.departs == time
  } else {
    aboard.departs == ready or (aboard.departs > ready and trains_in(legs) > 0)
  }

  claim @lead_to(legs + [leg], ends, aboard.to, aboard.arrives)
}
